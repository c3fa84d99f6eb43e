// Generated requests and restarts.
import server/scenarios { power_loss, send_sigterm, start }
import ../model
import ../steps { Exchange, Step }
import ./helpers { ask, with_server }

with scenarios

type Action = request(Step) | shutdown | power_failure
type Actions = List<Action> where it.size <= 12
type Steps = List<Step> where it.size <= 12

fn check(connection: Str, exchange: Exchange) {
  expect model.without_times(ask(connection, exchange.request)) == exchange.reply.trim_end()
}

test "the server agrees with the model, wherever its restarts fall" (actions: Actions) {
  with_server(() => {
    var route = model.new_route()
    for step in steps.first_steps { check("setup", steps.take_step(edit route, step)) }

    for i, action in actions + [:shutdown] {
      if action is :request(step) {
        check("client-{i}", steps.take_step(edit route, step))
        continue
      }

      if action is :shutdown { send_sigterm() } else { power_loss() }
      start([])
      for question in steps.overview(route) { check("client-{i}", question) }
    }
  })
}

// This doesn't go by the model's replies, which could share a wrong rule.
test "whatever is renamed, a batch that's sent again stores none of its readings twice" (
  batch: Steps,
  stops_cleanly: Bool,
) {
  with_server(() => {
    var route = model.new_route(), confirmed = Set<Text>()
    requests = (steps.first_steps + batch).map(step => steps.take_step(edit route, step).request)
    for connection in ["first", "again"] {
      for request in requests {
        reply = ask(connection, request)
        if reply.starts_with("OK stored") { expect not confirmed.has(request) }
        if reply.starts_with("OK") { confirmed.add(request) }
      }

      if stops_cleanly { send_sigterm() } else { power_loss() }
      start([])
    }
  })
}
