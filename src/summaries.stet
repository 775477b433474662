// What an owner can do about their own summary.
import calls { Edit }
import server/backend { User }
import ../share/frequencies { Frequency }
import ../share/topics { Topic }
import ./access
import ./state { State, Subscription }

pub data Choices { frequency: Frequency, topics: List<Topic> }

fn shown(saved: Subscription) -> Choices {
  Choices { frequency: saved.frequency, topics: saved.topics }
}

// A coordinator has none.
export query choices(user: User, db: State) -> Choices? {
  shown(db.subscription(try access.owner(db, user)))
}

export mutation choose(user: User, edit db: State, change: Edit<Choices>) -> Choices {
  owner = access.require_owner(db, user)
  chosen = change.over(shown(db.subscription(owner)))
  followed = Topic.all.filter(topic => chosen.topics.has(topic))
  db.subscribe(owner, Subscription { frequency: chosen.frequency, topics: followed })
  shown(db.subscription(owner))
}
