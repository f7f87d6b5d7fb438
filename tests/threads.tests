// Threads of comments, and matchers that call themselves on the replies.
//
// test/builds.sh copies this file into a program, so it may have no tests, and import only matchers
// and ./list_matchers.
import matchers { Outcome, all_of, check, equals, field, in_order }
import ./list_matchers { ListMatcher, match_by }

pub data Comment { author: Text, replies: List<Comment> }

fn author_of(comment: Comment) -> Str { comment.author }
fn replies_of(comment: Comment) -> [Comment] { comment.replies }
fn show(comment: Comment) -> Text { comment.author }

// Each comment is the only reply to the one before, and all but the last are by Ann.
pub fn thread(size: Size, last_author: Str = "Ann") -> Comment {
  var comment = Comment { author: last_author, replies: [] }
  for _ in 1..size { comment = Comment { author: "Ann", replies: [comment] } }
  comment
}

pub fn same(a: Comment, b: Comment) -> Outcome {
  all_of([
    field(a, "author", author_of, author => equals(author, b.author)),
    field(a, "replies", replies_of, replies => in_order(replies, b.replies, same, show, show)),
  ])
}

// Keeps only the verdict of each level, since some matchers copy the outcome of the one below.
pub fn alike(a: Comment, b: Comment, how: ListMatcher) -> Outcome {
  if a.replies.is_empty() { return equals(a.author, b.author) }
  outcome = field(a, "replies", replies_of, replies => {
    match_by(how, replies, b.replies, (x, y) => alike(x, y, how), show)
  })

  check(outcome.passed, "be alike", a.author)
}
