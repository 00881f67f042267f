import keys
import tasks
import server/scenarios
import server/test_db
import ./firm {
  admin, affected, all_affected, approve, approve_revision, hire, include_study, new_client,
  new_proposal, new_study, set_reuse, write_section,
}
import ./main { with_server }

with scenarios
with Keys, KeyChecks = firm.test_keys()

test "each withdrawal lists just the drafts that it affects" {
  with_server(() => {
    (ann, globex) = (hire("Ann Lee").calls, new_client("Globex"))
    acme = new_client("Acme", "anonymous", aliases: ["Roadrunner"])
    study = new_study(acme, "The anvil maker grew.", "A firm grew.")
    _ = include_study(ann, new_proposal(ann, globex, "anonymous study"), study)

    set_reuse(acme, "named")
    _ = include_study(ann, new_proposal(ann, globex, "named study"), study)
    _ = write_section(ann, new_proposal(ann, globex, "alias"), "As roadrunner found.")
    _ = new_proposal(ann, globex, "Acme in the title")
    _ = include_study(ann, new_proposal(ann, acme, "Acme's own"), study)
    _ = (new_client("Initech"), new_proposal(ann, globex, "Initech is someone else"))
    expect approve(admin(), new_proposal(ann, globex, "Acme, released")).status() == 200
    expect affected(acme).items.is_empty()

    set_reuse(acme, "anonymous")
    expect affected(acme).titles() == ["named study", "alias", "Acme in the title"]

    set_reuse(acme, "none")
    expect affected(acme).titles()
      == ["anonymous study", "named study", "alias", "Acme in the title"]
    expect ann.get("/clients/{acme}/affected-drafts").status() == 403
    expect admin().get("/clients/99/affected-drafts").status() == 404
  })
}

test "following `next` skips no draft" {
  with_server(() => {
    (acme, globex) = (new_client("Acme"), new_client("Globex"))
    for title in ["Acme 1", "Acme 2", "Clean", "Clean", "Acme 3", "Acme 4"] {
      _ = new_proposal(admin(), globex, title)
    }

    expect all_affected(acme, limit: each(1, 2, 4, 6)).titles()
      == ["Acme 1", "Acme 2", "Acme 3", "Acme 4"]
  })
}

test "a page that runs out of time still reads a draft, and says where to go on" {
  with_server(() => {
    (acme, globex) = (new_client("Acme"), new_client("Globex"))
    for title in ["Clean", "Acme 1", "Acme 2"] { _ = new_proposal(admin(), globex, title) }

    (_, slow) = tasks.all(
      () => hold_parts(6s),
      () => {
        scenarios.wait(100ms)
        affected(acme)
      },
    )

    expect slow.items.is_empty()
    next = slow.next else panic("a page that stops early has a `next`")
    expect affected(acme, "?after={next}").titles() == ["Acme 1", "Acme 2"]
  })
}

test "a draft that's too costly to check is listed as unchecked, and the list goes on past it" {
  with_server(() => {
    (acme, globex) = (new_client("Acme"), new_client("Globex"))
    aliases = List.filled_by(50, at => "a ".repeat(50 + at) + "a")
    _ = new_client("Hooli", aliases: aliases.map(alias => alias[..]))
    _ = write_section(admin(), new_proposal(admin(), globex, "Costly"), "a ".repeat(5_000))
    _ = (new_proposal(admin(), globex, "Clean"), new_proposal(admin(), globex, "Like Acme"))

    page = affected(acme)
    expect page.titles() == ["Costly", "Like Acme"]
    expect page.items[0].is_unchecked and page.items[0].flags.is_empty()
    expect not page.items[1].is_unchecked and page.items[1].flags[0].found == "Acme"
  })
}

// The release has made its checks and is waiting to write when the client withdraws.
test "a draft that was listed as affected isn't released by a request that was under way" {
  with_server(() => {
    acme = new_client("Acme", "named")
    path = new_proposal(admin(), new_client("Globex"), "Like Acme")

    outcomes = tasks.map_index(3, i => match i {
      0 => {
        hold_proposals(2s)
        false
      }
      1 => {
        scenarios.wait(100ms)
        approve_revision(admin(), path, 1).status() == 200
      }
      else => {
        scenarios.wait(500ms)
        set_reuse(acme, "none")
        not affected(acme).items.is_empty()
      }
    })

    (was_released, was_listed) = (outcomes[1], outcomes[2])
    expect was_released != was_listed
  })
}

fn hold_proposals(time: Duration) {
  with db.Pool = db.new_pool(), db.Db = test_db.of_scene() {
    db.transaction_no_retry(tx => {
      _ = tx.execute_all<Int>("select id from proposal for update")
      scenarios.wait(time)
    })
  }
}

fn hold_parts(time: Duration) {
  var patient = test_db.of_scene()
  patient.idle_transaction_timeout = time * 2
  with db.Pool = db.new_pool(), db.Db = patient {
    db.transaction_no_retry(tx => {
      tx.execute("lock table part")
      _ = tx.execute_all<Int>("select id from part")  // This waits until the lock is held.
      scenarios.wait(time)
    })
  }
}

test "a page reads fewer drafts if they have very many earlier clients, and skips none" {
  with_server(() => {
    (_, acme) = (new_client("Globex"), new_client("Acme"))
    with db.Pool = db.new_pool(), db.Db = test_db.of_scene() {
      expect db.execute("""
        insert into proposal (client_id, author_id, title, earlier_client_ids)
        select 1, 1, title, array_fill({acme}::bigint, array[size])
        from (values ('Clean', 500001), ('Clean', 500000), ('Acme', 0)) drafts (title, size)
        """)
        == 3
    }

    expect affected(acme).next == 2
    expect affected(acme, "?after=2").titles() == ["Acme"]
  })
}
