fn team(text: Str) -> Team { read(text) else panic("it names someone") }

fn fit(a: Str, b: Str) -> Bool {
  expect compatible(team(a), team(b)) == compatible(team(b), team(a))
  compatible(team(a), team(b))
}

test fit {
  "J. Smith", "John Smith"                            => true
  "J Smith", "SMITH, John A."                         => true
  "Smith J.A.", "leg. Dr. John Adam Smith"            => true
  "Smith", "Jane Smith"                               => true
  "J.S.", "John Smith"                                => true
  "Wm. O'Brien", "William OBrien"                     => true
  "Geo. Müller", "George Muller"                      => true
  "Smith, J. & Jones, A.", "Ann Jones and John Smith" => true
  "J. Smith, A. Jones", "Jones; Smith"                => true
  "J. Smith et al.", "J. Smith & A. Jones"            => true
  "Smith & J. Smith", "John Smith & Ann Smith"        => true
  "John Smith, Jr.", "J. Smith Jr"                    => true
  "Smith Jr.", "John Smith Jr."                       => true
  "John Smith Jr.", "John A. Smith Jr."               => true
  "John Smith III", "John Smith"                      => true

  "John Smith", "Jane Smith"                          => false
  "J. A. Smith", "J. B. Smith"                        => false
  "J. Smith", "J. Smithson"                           => false
  "John Smith Jr.", "John Smith Sr."                  => false
  "John Smith Sr.", "John S. Smith Jr."               => false
  "J. Smith & A. Jones", "J. Smith & B. Lee"          => false
  "J. Smith & A. Jones", "A. Smith & J. Jones"        => false
}

test "some texts name nobody" {
  expect read(each("", "?", "Anon.", "leg.", "unknown")) is none
}

test "a fuller name covers a vaguer one, and not the other way around" {
  (full, vague) =
    (team("J. A. Smith & B. Lee"), team(each("Smith & Lee", "J. A. Smith", "John Smith")))
  expect full.covers(vague) and not vague.covers(full)
}

test "any team covers itself" (text: Text) {
  if read(text) is some(found) { expect found.covers(found) }
}
