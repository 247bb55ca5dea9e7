// A link can invite a friend to a season, as in "?season=12".
import browser
import router
import ./season { Seed }

// The season that the page's address names.
pub fn seed() -> Seed? { Seed.of(try (try router.query("season")).to_int()) }

pub live is_damaged = router.query("season") is not none and seed() is none

pub fn link_to(season: Seed) -> Text {
  "{window.location.origin}{window.location.pathname}?season={season}"
}

// This drops only the query, since the site may be in any folder.
pub fn drop() {
  if seed() is not none { router.replace("?") }
}
