// Stet proves a package's laws from the file with this name, so it imports the two that hold them.
// laws/README.md is the map. The package's users can't import any of these.
import ./laws/answers
import ./laws/kept_rules
