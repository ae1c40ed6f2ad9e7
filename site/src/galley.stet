// A customer's text, marked up like a printer's proof.
import unicode
import ../../share/characters
import ../../share/sample_text { SampleText }

data Run { text: Text, is_missing: Bool }

// A letter and its accents are marked together, since they're drawn as one.
fn runs(text: Str, missing: [Char]) -> List<Run> {
  (composed, lacked) = (characters.composed(text), Set.of(missing))
  var found = List<Run>()
  for cluster in unicode.graphemes(composed) {
    is_missing = cluster.chars.any(character => lacked.has(character))
    if found.last()?.is_missing != is_missing { found.push(Run { text: "", is_missing }) }
    found[found.size - 1].text.add(cluster)
  }

  found
}

// Laying out the marks in a book would freeze the tab, so this takes no more than a request can
// have.
pub view Galley(text: SampleText, missing: [Char], ...p) {
  <p class="galley" dir="auto" ...>
    for i, run in runs(text, missing) key i {
      if run.is_missing { <mark>{run.text}</mark> } else { {run.text} }
    }
  </p>
}
