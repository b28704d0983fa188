import ./entries { no_entries }
import ./labels

fn wording(collector: Str, place: Str, date: Str) -> Wording {
  values = Values { collector, place, date }
  Wording(no_entries(), values, values, [])
}

test "a cluster founded by a vague wording doesn't take two that conflict" {
  var cluster = Cluster.founded_by(wording("Lee", "Salem", "1923"))
  (june, july) = (wording("Lee", "Salem", "June 1923"), wording("Lee", "Salem", "July 1923"))
  expect cluster.fits(june) and cluster.fits(july)
  if cluster.fits(june) { cluster.add(june) }
  expect not cluster.fits(july)
}

test "two values have to match, and the third mustn't conflict" {
  cluster = Cluster.founded_by(wording("Lee", "Salem", "1923"))
  expect cluster.fits(
    each(wording("", "Salem", "1923"), wording("Lee", "", "1923"), wording("Lee", "Salem", ""))
  )
  expect not cluster.fits(wording("", "Salem", ""))
    and not cluster.fits(wording("Kim", "Salem", "1923"))
}

test "an event's cluster goes by its exceptions too" {
  shared = Values { collector: "Lee", place: "Salem", date: "1923" }
  member = grouping.Member {
    id: 1,
    own: shared,
    label: labels.Label(no_entries(), shared, shared, shared),
    exceptions: Values { date: "June 1923", place: "Salem, Ohio" },
  }

  cluster = Cluster.for_event(no_entries(), 1, Group { shared, members: [member] })
    else panic("it has no conflict")
  expect cluster.fits(wording("Lee", "Salem", "12 June 1923"))
  expect not cluster.fits(wording("Lee", "Salem", "July 1923"))
  expect not cluster.fits(wording("Lee", "Salem, Oregon", "1923"))
}
