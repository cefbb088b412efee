// Score bands. The office fixes them before anyone answers.
import json { Json }
import unicode
import ./label { Label }
import ./text_rule { Saved, TextRule }

pub type Score = Int where 0 <= it <= 100

pub data Band<Rule: TextRule = Saved> is Json { name: Label<Rule>, min_score: Score }

// Two bands have the same name if they have the same key, which ignores case and the spaces around
// a name. It isn't `reading_key`, even in a new exam, so two bands' names may read the same.
fn band_key(name: Str) -> Text { unicode.name_key(name) }

// The highest band comes first. The last starts at 0, so every score has one.
pub type Bands<Rule: TextRule = Saved> = List<Band<Rule>>
  where it.last()?.min_score == 0, "must end with a band whose min_score is 0",
    every lower in 0..it.size {
      every higher in 0..lower { it[higher].min_score > it[lower].min_score }
    }, "must go from the highest min_score to the lowest",
    Set.of(it.map(band => band_key(band.name))).size == it.size, "must have different names"

pub const default_bands: Bands = [
  Band { name: "strong", min_score: 85 },
  Band { name: "good", min_score: 70 },
  Band { name: "borderline", min_score: 55 },
  Band { name: "low", min_score: 0 },
]

pub fn band_named(bands: Bands, name: Str) -> Band? {
  wanted = band_key(name)
  bands.first_where(band => band_key(band.name) == wanted)
}

// Returns the highest band that the score reaches. It's given only the whole-number score, so that
// two applicants who are shown the same score can't be told apart by a fraction.
pub fn band_for(bands: Bands, score: Score) -> Band {
  claim bands.has(result) and result.min_score <= score
  claim every band in bands {
    if band.min_score <= score { band.min_score <= result.min_score }
  }

  claim never panics

  bands.first_where(band => band.min_score <= score) else panic("the last band starts at 0")
}

pub proof fn a_higher_score_is_never_in_a_lower_band(bands: Bands, lower: Score, higher: Score) {
  require lower <= higher

  claim band_for(bands, lower).min_score <= band_for(bands, higher).min_score
}
