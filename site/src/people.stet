// The names and costumes of the people in each commission. Nothing here affects the rules.
import ./costume { Costume, Collar, Hair, Hat }
import ./ship { Role }

table Sitter | title: Str | hat: Hat | hair: Hair | collar: Collar | hair_color: Literal
    | skin: Literal {
  ottoline | "Lady Ottoline"   | :tiara | :long    | :pearls | "#9a4a24" | "#f3cba8"
  fenwick  | "Prince Fenwick"  | :beret | :cropped | :ruff   | "#2f2420" | "#c98f62"
  isaura   | "Infanta Isaura"  | :tiara | :bun     | :ruff   | "#2b1d1c" | "#dfaa7c"
  barnaby  | "Lord Barnaby"    | :beret | :curls   | :ruff   | "#c9953c" | "#f5d2b6"
  zenobia  | "Duchess Zenobia" | :tiara | :curls   | :pearls | "#241a1a" | "#a86f48"
  casimir  | "Count Casimir"   | :beret | :long    | :ruff   | "#5b3b26" | "#eabd96"
}

table Suitor | title: Str            | realm: Str           | hair: Hair | hair_color: Literal | skin: Literal {
  ulric      | "King Ulric"          | "Outer Snood"        | :cropped   | "#b5562a"           | "#f3c7a8"
  hildegund  | "Queen Hildegund"     | "Brume"              | :long      | "#d9b35a"           | "#f6d6bc"
  pomfret    | "Archduke Pomfret"    | "Lesser Quince"      | :curls     | "#e6e0d6"           | "#b47a50"
  theodosia  | "Empress Theodosia"   | "the Mumbling Isles" | :bun       | "#2b1d1c"           | "#c98f62"
  anselmo    | "Doge Anselmo"        | "Porto Fiasco"       | :cropped   | "#4a3a34"           | "#dfaa7c"
  grizelda   | "Margravine Grizelda" | "Upper Drizzle"      | :curls     | "#7d3a22"           | "#eec3a0"
  osmund     | "Elector Osmund"      | "Far Dudgeon"        | :long      | "#3a2c2a"           | "#a86f48"
}

pub type People { sitter: Sitter, suitor: Suitor }

// There are six sitters and seven suitors, so the couples come round only every 42 seeds.
pub fn People.of(seed: Int, index: Int) -> People {
  People {
    sitter: Sitter.all[(seed + index) % Sitter.all.size],
    suitor: Suitor.all[(seed + index) % Suitor.all.size],
  }
}

pub fn People.suitor_name(self) -> Str { @suitor.title }
pub fn People.realm(self) -> Str { @suitor.realm }

// A name for the middle of a sentence.
pub fn People.name(self, role: Role) -> Text {
  if role == :sitter { @sitter.title } else { "the {role.name}" }
}

// A name for a label, or the start of a sentence.
pub fn People.label(self, role: Role) -> Text {
  if role == :sitter { @sitter.title } else { "The {role.name}" }
}

// A passenger has the same color in clothes, pins and bars.
pub table color(role: Role) -> Literal {
  :sitter   => "#b5323c"
  :cousin   => "#c9699f"
  :cook     => "#d98a2b"
  :captain  => "#3a62a8"
  :chaplain => "#6b4a94"
  :jester   => "#3f9160"
  :goat     => "#7f8a8c"
}

// Everyone aboard has the sitter's complexion, since it's no guide to who will be greeted.
pub fn People.costume(self, role: Role) -> Costume {
  own = Costume {
    hat: @sitter.hat,
    hair: @sitter.hair,
    collar: @sitter.collar,
    cloth: color(role),
    hair_color: @sitter.hair_color,
    skin: @sitter.skin,
  }

  match role {
    :sitter => own
    :cousin => Costume { ..own, hat: :bow, hair: :long, collar: :pearls }
    :cook => Costume {
      ..own,
      hat: :toque,
      hair: :cropped,
      collar: :kerchief,
      hair_color: "#6a4630",
    }
    :captain => Costume {
      ..own,
      hat: :bicorne,
      hair: :curls,
      collar: :bands,
      hair_color: "#e6e0d6",
    }
    :chaplain => Costume {
      ..own,
      hat: :skullcap,
      hair: :cropped,
      collar: :bands,
      hair_color: "#9a948c",
    }
    :jester => Costume { ..own, hat: :bells, hair: :cropped, collar: :ruff, hair_color: "#c4622a" }
    :goat => Costume {
      ..own,
      hat: :horns,
      hair: :fur,
      collar: :kerchief,
      hair_color: "#d8d0c0",
      skin: "#f1ece0",
    }
  }
}

pub fn People.suitor_costume(self) -> Costume {
  Costume {
    hat: :crown,
    hair: @suitor.hair,
    collar: :ruff,
    cloth: "#1f7078",
    hair_color: @suitor.hair_color,
    skin: @suitor.skin,
  }
}
