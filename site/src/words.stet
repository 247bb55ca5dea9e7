// The game's prose.
import ./face { Feature }
import ./ship { Role }

// How a feature compares with the sitter's.
pub table comparison(feature: Feature, is_large: Bool) -> Str {
  :brow  | true  => "higher"
  :brow  | false => "lower"
  :eyes  | true  => "bigger"
  :eyes  | false => "smaller"
  :nose  | true  => "longer"
  :nose  | false => "shorter"
  :ears  | true  => "bigger"
  :ears  | false => "smaller"
  :mouth | true  => "wider"
  :mouth | false => "smaller"
  :neck  | true  => "longer"
  :neck  | false => "shorter"
}

// What a suitor writes about each feature.
pub table wish(feature: Feature, is_large: Bool) -> Str {
  :brow  | true  => "A brow like a sea cliff"
  :brow  | false => "A brow untroubled by thought"
  :eyes  | true  => "The eyes of a startled owl"
  :eyes  | false => "Eyes like currants in a bun"
  :nose  | true  => "A nose that arrives first"
  :nose  | false => "The merest rumor of a nose"
  :ears  | true  => "Ears that could catch a breeze"
  :ears  | false => "Ears too small for gossip"
  :mouth | true  => "A mouth to fit a whole pie"
  :mouth | false => "A mouth like a buttonhole"
  :neck  | true  => "A neck to see over hedges"
  :neck  | false => "No neck to speak of"
}

// What becomes of a marriage to each passenger.
pub table aftermath(role: Role) -> Str {
  :sitter   => "The sea air is blamed for any differences."
  :cousin   => "The cousin only came to carry the luggage, and has already chosen new curtains."
  :cook     => "The cook accepts, but insists on doing the cake. The alliance is off."
  :captain  => "The captain conducts the ceremony too, running from one side to the other."
  :chaplain => "The chaplain, who came to bless the wedding, asks if anyone objects. Many do."
  :jester   => "The jester keeps explaining that there has been a mistake. Everyone roars."
  :goat     => "The goat eats the treaty. It is remembered as a long and peaceful reign."
}
