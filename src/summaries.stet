// What an owner can do about their own summary.
import calls { Edit }
import server/backend { Tx, User }
import ../share/frequencies { Frequency }
import ../share/topics { Topic }
import ./access
import ./mail_settings
import ./news
import ./state { State, Subscription }
import ./summary_mail

pub data Choices { frequency: Frequency, topics: List<Topic> }

fn shown(saved: Subscription) -> Choices {
  Choices { frequency: saved.frequency, topics: saved.topics }
}

// A coordinator has none.
export query choices(user: User, db: State) -> Choices? {
  shown(db.subscription(try access.owner(db, user)))
}

export mutation choose(user: User, edit db: State, change: Edit<Choices>) -> Choices {
  owner = access.require_owner(db, user)
  chosen = change.over(shown(db.subscription(owner)))
  followed = Topic.all.filter(topic => chosen.topics.has(topic))
  db.subscribe(owner, Subscription { frequency: chosen.frequency, topics: followed })
  shown(db.subscription(owner))
}

export query can_mail(_: User) -> Bool { mail_settings.can_send() }

pub type Sending = on_its_way | no_news

export mutation send_now(user: User, edit db: State, edit tx: Tx) -> Sending {
  owner = access.require_owner(db, user)
  mail_settings.check_can_send()
  if news.lines(db, owner, tx.now).is_empty() { return :no_news }
  summary_mail.order(edit db, edit tx, user.id, :asked)
  :on_its_way
}

// For the link at the end of a summary. It goes by the code alone, whoever is signed in.
export mutation stop(edit db: State, code: Text) by anyone {
  if not db.stop_summaries(code) {
    fail calls.invalid("This link isn't valid. Open the one at the end of your summary.")
  }
}
