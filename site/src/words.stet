// The game's prose.
import ./face { Feature }

// How a feature compares with the sitter's.
pub table comparison(feature: Feature, is_large: Bool) -> Str {
  :brow  | true  => "higher brow"
  :brow  | false => "lower brow"
  :eyes  | true  => "bigger eyes"
  :eyes  | false => "smaller eyes"
  :nose  | true  => "longer nose"
  :nose  | false => "shorter nose"
  :ears  | true  => "bigger ears"
  :ears  | false => "smaller ears"
  :mouth | true  => "wider mouth"
  :mouth | false => "smaller mouth"
  :neck  | true  => "longer neck"
  :neck  | false => "shorter neck"
}
