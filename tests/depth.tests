// Data that's as deep as rule 6 of NOTES.md allows.
import matchers { Outcome, all_of, equals, field, in_order, negate }

data Comment { author: Text, replies: List<Comment> }

fn author_of(comment: Comment) -> Str { comment.author }
fn replies_of(comment: Comment) -> [Comment] { comment.replies }
fn show(comment: Comment) -> Text { comment.author }

// Each comment is the only reply to the one before, and all but the last are by Ann.
fn thread(size: Size, last_author: Str = "Ann") -> Comment {
  var comment = Comment { author: last_author, replies: [] }
  for _ in 1..size { comment = Comment { author: "Ann", replies: [comment] } }
  comment
}

fn same(a: Comment, b: Comment) -> Outcome {
  all_of([
    field(a, "author", author_of, author => equals(author, b.author)),
    field(a, "replies", replies_of, replies => in_order(replies, b.replies, same, show, show)),
  ])
}

test "a deep thread matches itself, and the denial of that fails" {
  comments = thread(each(48_000, 50_000))
  outcome = same(comments, comments)
  expect outcome.passed
  expect not negate(outcome).passed
}
