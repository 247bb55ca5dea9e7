// What the court makes of a painter at the end of a season.

pub table Honor | title: Str                     | remark: Str {
  exile         | "Banished to Paint Fences"     | "Several kingdoms would like a word with you."
  signs         | "Painter of Inn Signs"         | "The work is steady, and nobody has to marry it."
  journeyman    | "Journeyman Flatterer"         | "You are known at court, though they get your name wrong."
  court         | "Painter to the Crown"         | "Half the nobility now owe you their noses."
  master        | "Grand Master of the Kind Lie" | "The Maestro has asked if you take pupils."
}

// A purse is judged against the Maestro's, since some seasons are harder than others.
pub fn honor_for(purse: Int, maestro_purse: Int) -> Honor {
  require maestro_purse > 0

  match 100 * purse / maestro_purse {
    90.. => :master
    70..=89 => :court
    40..=69 => :journeyman
    1..=39 => :signs
    else => :exile
  }
}

expect [0, 125, 399, 400, 699, 700, 899, 900, 1100].map(purse => honor_for(purse, 1000).name)
  == ["exile", "signs", "signs", "journeyman", "journeyman", "court", "court", "master", "master"]
