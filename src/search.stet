// Ranks roots against the letters that the analyst typed.
import unicode
import extra/fuzzy

const shown_matches = 9

// Returns the best matches first. With nothing typed, it returns every root.
pub fn best_roots(roots: [Text], typed: Str) -> List<Text> {
  // A capital would make the query case-sensitive, and "CRD" should find crude.
  query = fuzzy.query(unicode.lower(typed))
  most = if typed.is_blank() { roots.size } else { shown_matches }
  query.best_match_indexes(roots, most).map(index => roots[index])
}

const sample: List<Text> = ["CL", "corn", "crude", "crude_brent", "sour_cream_dip"]

// Letters that start words count for most, and a tie goes to the shorter root.
expect best_roots(sample, "crd") == ["sour_cream_dip", "crude", "crude_brent"]
expect best_roots(sample, "BRN") == ["crude_brent"]
expect best_roots(sample, "cl") == ["CL"]
expect best_roots(sample, "xyz") == []
expect best_roots(List.filled_by(20, n => "root{n}"), "r").size == 9
expect best_roots(List.filled_by(20, n => "root{n}"), "").size == 20
