// Works out who has to be told what when a designer's cover changes.
//
// No list of resemblances is kept. One is standing just when two latest covers resemble each other,
// so the news is the difference between what the old cover resembles and what the new one does.
import ./cover { Cover, Likeness, likeness, resembles }
import ./cover_tree { Tree }

// Why a resemblance ended. If both the looks and the dates moved apart, it's `looks`.
pub type Parting = looks | dates | withdrawn
pub type News = alike(Likeness) | apart(designer: Text, reason: Parting)
pub data Notice { reader: Text, news: News }

// `before` is none for a first draft, and `after` for a withdrawal. It makes no difference whether
// the tree has either of them, since nobody resembles themselves.
pub fn notices(tree: Tree, before: Cover?, after: Cover?) -> List<Notice> {
  var told = List<Notice>()
  if before is some(own) {
    for other in lookalikes_of_only(tree, own, unlike: after) {
      reason = parting(after, other)
      told.push(Notice { reader: own.designer, news: :apart(other.designer, reason) })
      told.push(Notice { reader: other.designer, news: :apart(own.designer, reason) })
    }
  }

  if after is some(own) {
    for other in lookalikes_of_only(tree, own, unlike: before) {
      told.push(Notice { reader: own.designer, news: :alike(likeness(own, other)) })
      told.push(Notice { reader: other.designer, news: :alike(likeness(other, own)) })
    }
  }

  told
}

// Returns the covers that resemble one version of a cover, but not the other.
fn lookalikes_of_only(tree: Tree, own: Cover, unlike: Cover?) -> List<Cover> {
  tree.lookalikes(own).filter(other => not (unlike is some(version) and resembles(version, other)))
}

fn parting(after: Cover?, other: Cover) -> Parting {
  own = after else return :withdrawn
  if cover.distance(own, other) > cover.max_distance { :looks } else { :dates }
}
