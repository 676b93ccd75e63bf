// What follows the # in the page's address.
import ./studies { Study }
import ./subject { study_named, study_prefix }

pub type Link = plain | study(Study) | broken

pub fn Link.from_fragment(fragment: Str) -> Link {
  claim (result == :plain) == not fragment.starts_with("study-")
  claim if result is :study(study) { fragment == "study-{study}" }

  if not fragment.starts_with(study_prefix) { return :plain }
  if study_named(fragment) is some(study) { :study(study) } else { :broken }
}

expect Link.from_fragment("study-17") == :study(17)
expect Link.from_fragment(each("", "rose", "study", "my-study-17")) == :plain
expect Link.from_fragment(each("study-", "study-0", "study-101", "study-07", "study-x")) == :broken
