// The coordinator's report of which stores are shut out most often. It's made from the exclusions
// alone, so it says no more of who has been in a thread than they do.
import fields
import unicode
import server/backend { Now, Staff }
import ../share/periods { Period }
import ./state { State }

// `shut_out` counts threads, and `latest` is when the last of those refusals was.
pub data ShopTally { key id: Text, label: Text, rivals: Int, shut_out: Int, latest: Moment? }
pub ShopTally is fields.Fields

pub data SubjectTally { key id: Int, title: Text, shops: Int, threads: Int }

// Both lists have the most excluded first. `shops` has every store.
pub data Report { shops: List<ShopTally>, subjects: List<SubjectTally>, parallel_threads: Int }

const subjects_shown = 5

data Exclusion { subject_id: Int, at: Moment }

export query report(coordinator: Staff, db: State, now: Now, period: Period) -> Report {
  var shops = List<ShopTally>(), shops_by_subject = Map<Int, Int>()
  for id in db.shops.all().keys() {
    exclusions = exclusions_of(db, coordinator, id).filter(it => period.covers(it.at, now))
    shops.push(tally_shop(db, id, exclusions))
    for subject_id in Set.of(exclusions.map(it => it.subject_id)) {
      shops_by_subject.get_or_insert(subject_id, 0) += 1
    }
  }

  var subjects = shops_by_subject.map((id, count) => tally_subject(db, id, count))
  subjects.sort_by(it => (-it.shops, -it.id))
  subjects.truncate(subjects_shown)
  shops.sort_by(it => (-it.shut_out, unicode.name_key(it.label)))
  Report { shops, subjects, parallel_threads: count_parallel(db, period, now) }
}

fn exclusions_of(db: State, coordinator: Staff, shop_id: Str) -> List<Exclusion> {
  refusals = db.exclusions_of(coordinator, shop_id)
  refusals.map(((id, at)) => Exclusion { subject_id: db.thread(id).subject_id, at })
}

fn tally_shop(db: State, id: Str, exclusions: [Exclusion]) -> ShopTally {
  ShopTally {
    id,
    label: db.shop(id).label(),
    rivals: db.rivalries.count_by(it => it.present, id),
    shut_out: exclusions.size,
    latest: exclusions.map(it => it.at).max(),
  }
}

fn tally_subject(db: State, id: Int, shops: Int) -> SubjectTally {
  SubjectTally { id, title: db.subject(id).title, shops, threads: db.threads_on(id).size }
}

fn count_parallel(db: State, period: Period, now: Moment) -> Int {
  db.threads.all()
    .to_list()
    .count(((id, thread)) => id != thread.subject_id and period.covers(thread.started, now))
}
