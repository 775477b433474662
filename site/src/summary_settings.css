/* Each box has to be nearer to its own label than to the one before it. */
fieldset .row { column-gap: 1.5rem }
form { max-width: none }
