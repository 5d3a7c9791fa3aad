// The collection that the page is showing.
import ../rules/ladders { arrange }
import ../rules/sample { sample_collection }

pub var owned = sample_collection()
pub live arranged = arrange(@owned)
