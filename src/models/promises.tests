// Compares what an owner's screens promise about rivals with whom the plain model would let in.
import test_tabs { BrowserTab, css }
import server/scenarios
import ../helpers/cast { new_owner, signed_in }
import ../helpers/screen { listed_rivals }
import ../helpers/steps { gets_in, start_thread }
import ../main { play }
import ./admissions { Model, Recording, Step, Who, shop_names, take_step }

// The stores whose pair with this one is among those recordings, as a screen names them.
fn rivals_by(recordings: [Recording], who: Who) -> List<Text> {
  [0, 1, 2]
    .filter(other => recordings.any(it => it.pair.is_between(who, other)))
    .map(other => "{shop_names[other]}'s, Lee")
}

// This finds the promises by their words, so it covers one that's added to any card or dialog.
fn check_promises(tab: BrowserTab, has_former: Bool) {
  for text in tab.texts(css(".card, dialog")) {
    is_promise = ["kept out", "never your", "never meet"].any(words => text.contains(words))
    if is_promise {
      expect text.lower_ascii().contains("former rival") == has_former
    }
  }

  for text in tab.texts(css(".door:has(button), .request")) {
    expect text.contains("A former rival can also shut you out") == has_former
  }

  if not has_former { expect not tab.screen().lower_ascii().contains("former") }
}

test "no screen promises to keep out a store that would be let in" (
  has_ended: Bool,
  steps: [Step; 6],
) with scenarios, test_tabs {
  set_time_limit(10m)

  // This leaves a store that's shut out, one that has left and one that's asked for advice.
  var story: List<Step> = [
    :start(0), :record(:a_and_b), :join(1, 1), :start_parallel(1, 1), :leave(1, 1),
  ]
  if has_ended { story.push(:end(:a_and_b)) }
  story.extend(steps)

  play(() => {
    (office, owners) = (signed_in("admin"), shop_names.map(name => new_owner(name)))
    var model = Model {}
    for step in story { take_step(edit model, office, owners, step) }

    for who in 0..3 {
      present = rivals_by(model.current, who)
      former = rivals_by(model.recorded, who).filter(label => not present.has(label))
      tab = owners[who].open_tab("/threads/new")
      for i, room in model.rooms {
        tab.visit("/threads/{i + 1}")
        if room.is_inside(who) { tab.click("Leave thread") }
        check_promises(tab, not former.is_empty())
      }

      for address in ["/", "/threads/new"] {
        tab.visit(address)
        check_promises(tab, not former.is_empty())
        expect listed_rivals(tab) == (present, former)
      }

      tab.close()
    }

    // A new thread keeps out just the stores that were listed as present rivals.
    for who in 0..3 {
      id = start_thread(owners[who])
      next = (who + 1) % 3
      is_listed = rivals_by(model.current, who).has("{shop_names[next]}'s, Lee")
      expect gets_in(owners[next], id) != is_listed
    }
  })
}
