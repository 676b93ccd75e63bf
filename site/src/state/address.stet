// The page's address, which names the study that's open.
import router
import ../rules/link { Link }
import ../rules/subject { Subject }

// This is the fragment as it's spelled, since a study has just one address.
pub live link = Link.from_fragment(router.url.cut('#').1 else "")

// What `link` was as the page opened.
pub var opened_by = @link

pub fn fits(subject: Subject) -> Bool {
  if subject is :study(study) { @link == :study(study) } else { @link == :plain }
}

pub fn show(subject: Subject) {
  if fits(subject) { return }
  if subject is :study(_) { return router.replace("#{subject}") }

  // A path that begins with two slashes would be taken for another site.
  router.replace(Href.on_this_site(router.url.cut('#').0) else "/")
}
