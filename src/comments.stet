// Private comments, between a proposal's author and the partners. They're no part of its text.
import json { Json }
import sql { Row }
import server/db { Page, Tx }
import server/http { Created }
import server/row
import server/row_ids { Id }
import server/verbs { Verbs }
import ./access { Comments, Editor, Login, People, Proposals }
import ./fields { Body, Paging }

pub fn add_routes(edit router: http.Router<Login>) {
  router.query("GET /proposals/:id/comments", list_comments)
  router.change("POST /proposals/:id/comments", add_comment)
}

data Comment is Json, Row {
  id: Id<Comments>,
  author_id: Id<People>,
  text: Body,
  written_at: Moment,
}

fn list_comments(editor: Editor, edit tx: Tx, id: Id<Proposals>, paging: Paging) -> Page<Comment> {
  rows = access.comments_on(editor, edit tx, id)
  tx.page<Comment>(rows, "id", paging.page())
}

data NewComment is Json { text: Body }

fn add_comment(
  editor: Editor,
  edit tx: Tx,
  id: Id<Proposals>,
  new: NewComment,
) -> Created<Comment> {
  rows = access.comments_on(editor, edit tx, id)
  Created(row.required(tx.execute_one<Comment>("""
    insert into {rows} (proposal_id, author_id, text)
    values ({id}, {editor.id}, {new.text}) returning *
    """)))
}
