// Paths that a text mentions. One that leads to a shared part has to keep that part's name.
import ./destinations { Finding, Viewpoint }
import ./matches { Match, Verdict }
import ./unknown_ways { has_unknown_folder, is_cut_at_variable }
import ./wildcards
import ./words { Span }

// Returns a verdict for a match that names a shared part, or may, or whose path won't reach the
// copy or can't be followed. The first arm that fits gives it.
pub fn judge(viewpoint: Viewpoint, text: [u8], found: Match) -> Verdict? {
  claim if succeeds and result is some(verdict) { verdict.is_uncertain }

  (span, is_listed_anyway) = (found.span, found.verdict.is_uncertain)
  finding = viewpoint.follow(text, span)
  match finding.destination {
    :shared_part => :shared_part
    :locked_folder => :unreadable
    :old_entry | :old_folder => :astray
    _ if not is_listed_anyway and is_unfollowable(viewpoint, text, span, finding) => :unfollowed
    :shared_folder => :outside
    :own_entry | :sentence | :nowhere => none
  }
}

// Returns true if only a script or a server knows where a path leads, whatever was found for it.
fn is_unfollowable(viewpoint: Viewpoint, text: [u8], span: Span, finding: Finding) -> Bool {
  // Is it a URL, or does one of its folders have a variable or a star?
  is_way_unknown = match finding.destination {
    :own_entry => is_cut_at_variable(text, span)  // If so, that entry may only be a namesake.
    :sentence => has_unknown_folder(text, span, may_have_spaces: false)
    :nowhere => has_unknown_folder(text, span, may_have_spaces: true)
    else => false
  }

  if is_way_unknown { return true }

  // If not, does it have a wildcard? That cut the path short, so the same is asked of all of it.
  marked = wildcards.marked(text, span) else return false
  mentions = marked.mentions()
  if mentions.is_empty() { return false }
  if is_cut_at_variable(marked.line, marked.span) { return true }
  may_be_anywhere = has_unknown_folder(marked.line, marked.span, may_have_spaces: false)

  // And may that wildcard stand for a shared part? The project's own entries are renamed as it is.
  match marked.fit(viewpoint, mentions, looks_for_own: may_be_anywhere) {
    :shared => true
    :own | :no_path => false
    :nothing(may_be_locked) => may_be_anywhere or may_be_locked or finding.may_be_locked
  }
}
