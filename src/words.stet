// How deposits, finds and lists are put into words.
import ./material { Material }
import ./site { Find, Year }

table reign(year: Year) -> Str {
  ..=1602     => "Elizabeth I"
  1603..=1624 => "James I"
  1625..=1648 => "Charles I"
  1649..=1659 => "the Commonwealth"
  1660..=1684 => "Charles II"
  1685..=1688 => "James II"
  1689..=1694 => "William and Mary"
  1695..=1701 => "William III"
  1702..=1713 => "Anne"
  1714..=1726 => "George I"
  1727..=1759 => "George II"
  else        => "George III"
}

// A deposit's name, as in "C (clay floor)".
pub fn name(letter: Char, material: Material) -> Text { "{letter} ({material.title})" }

pub fn describe(find: Find) -> Text {
  match find {
    :coin(denomination, minted) => "a {denomination.name} of {reign(minted)}, dated {minted}"
    :die(material, true) => "a loaded {material.name} die"
    :die(:bone, false) => "a bone die"
    :die(material, false) => "an {material.name} die"
  }
}

// As in "A, B and C".
pub fn listed(items: [Text]) -> Text {
  if items.size < 2 { return items.join("") }
  "{items[..items.size - 1].join(", ")} and {items[items.size - 1]}"
}

expect describe(:coin(:crown, 1660)) == "a crown of Charles II, dated 1660"
expect describe(:die(:ivory, false)) == "an ivory die"
expect listed(["A"]) == "A" and listed(["A", "B", "C"]) == "A, B and C"
