// Python's unicodedata, which runs in a sandbox. normalizer.py answers the port.
import glue

pub port Normalizer {
  // Returns each text in Unicode's form NFD: letters, each followed by its marks in a fixed order.
  decompose(texts: [Text]) readonly -> List<Text> fails glue.LibraryError
}
