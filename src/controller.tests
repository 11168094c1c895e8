import error
import ./helpers { demo, lineup, steady }

const state = """
  \{"revision": 7, "clock_ms": 1000, "keeper": "earlier", "expires_ms": 900,
   "running": \{"planer": true, "saw": false, "sander": false\},
   "gates": \{"main-end": \{"ordered_on": false, "position": "off"\},
             "east-end": \{"ordered_on": true, "position": "on"\},
             "planer": \{"ordered_on": true, "position": "on"\},
             "sander": \{"ordered_on": false, "position": "off"\},
             "saw": \{"ordered_on": false, "position": "off"\}\},
   "fans": \{"small": \{"ordered_on": true, "position": "on"\},
            "large": \{"ordered_on": false, "position": "off"\}\}\}
  """

fn controller() -> Controller {
  Controller { ..Controller.at("http://127.0.0.1:8000"), keeper_id: "me" }
}

fn read_reply(body: Str) -> Reading {
  with Http = web.FakeHttp { replies: [web.reply(200, body)] } { controller().read(demo()).0 }
}

test "a reading is matched to the plant by name, and orders carry its stamp" {
  var http = web.FakeHttp { replies: [web.reply(200, state), web.reply(204)] }
  with Http = edit http {
    (reading, stamp) = controller().read(demo())
    expect reading == Reading {
      ..steady("planer east-end small", running: "planer"),
      revision: 7,
      are_orders_ours: false,
    }

    controller()
      .send(demo(), orders.toward(demo(), reading, lineup("planer east-end small"), true), stamp)
  }

  expect http.sent[1].body
    == `{"revision":7,"keeper":"me","expires_ms":6000,"gates":["planer","east-end"],"fans":["small"],"cleared":["planer"]}`
}

test "a reading with a name too many or too few is refused" {
  expect read_reply(state.replace("main-end", "attic")) fails Mismatch.not_in_plant("attic")
  expect read_reply(state.replace(`, "sander": false`, "")) fails Mismatch.not_reported("sander")
}

test "nothing that's missing or out of range is guessed" {
  (before, after) =
    each((`"ordered_on": true, `, ""), (`"off"`, `"ajar"`), ("1000", "9223372036854775807"))
  expect read_reply(state.replace(before, after)) fails error.Error { .. }
}

test "another keeper holds the controller until its orders expire" {
  occupied = state.replace("900", "1001")
  expect read_reply(occupied) fails Occupied {}
  expect read_reply(occupied.replace("earlier", "me"))
    == Reading { ..read_reply(state.replace("900", "1000")), are_orders_ours: true }
}
