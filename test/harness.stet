// Starts the built server and sends it requests, for the scripts in test/ and slow/.
import exec
import json
import settings
import web

fn url() -> Url { settings.url("URL") else panic("URL isn't set") }

// ## Clients

// Its failures begin with `label`.
pub type Client { label: Text, api: web.Client }

fn anonymous(label: Str) -> Client {
  Client { label, api: web.Client { site: web.site(url()), timeout: 120s } }
}

// `login` is the reply to a login or a join.
pub fn Client.with_login(self, login: json.Tree) -> Client {
  auth = web.bearer_from_secret(login.at("token").text(), url())
  Client { ..self, api: web.Client { ..@api, auth } }
}

// `key` is for the Idempotency-Key header.
pub fn Client.send(self, method: Str, path: Url, body: Str = "", key: Str = "") -> web.Response {
  content: web.Body = if body == "" { :empty } else { :bytes("application/json", copy body.bytes) }
  headers: List<(Str, Str)> = if key == "" { [] } else { [("idempotency-key", key)] }
  :response(response) = @api.send(path, web.Request { method, headers, body: content }) else {
    panic("{@label}: {method} {path} got no response")
  }

  response
}

// Returns a response's JSON, and panics unless it has this status.
pub fn Client.read(self, response: web.Response, status: Int) -> json.Tree {
  if response.status != status {
    panic("{@label}: expected {status}, but got {response.status} {response.lossy_text()}")
  }

  json.parse(response.body).root().tree()
}

pub fn Client.call(self, status: Int, method: Str, path: Url, body: Str = "") -> json.Tree {
  @read(@send(method, path, body), status)
}

// ## The server

const password = "a long password"

fn credentials(name: Str) -> Text {
  json.object().put("name", name).put("password", password).finish()
}

// Where a server keeps its data, its STET_MEMORY, and whether it's told to make ada its head admin.
pub data Options {
  folder: Text,
  memory: Text? = none,
  names_admin: Bool = true,
  shows_log: Bool = false,
}

fn launch(options: Options) -> exec.Child {
  var env: List<exec.Variable> = [exec.Variable { name: "DATA", value: "{options.folder}" }]
  if options.memory is some(memory) {
    env.push(exec.Variable { name: "STET_MEMORY", value: "{memory}" })
  }

  if options.names_admin {
    env.push(exec.Variable { name: "ADMIN_NAME", value: "ada" })
    env.push(exec.Variable { name: "ADMIN_PASSWORD", value: password })
  }

  program = settings.program("PROGRAM") else panic("PROGRAM isn't set")
  error: exec.Stdio = if options.shows_log { :inherit } else { :discard }
  start = exec.Start { output: :pipe, error, env, overrides: exec.any_environment() }
  :started(child) = exec.start(program, start) else panic("the server didn't start")
  if Exec.stream(child, :output)?.next() is none {
    panic("the server didn't start on {options.folder}")
  }

  child
}

// The running server, and a client who's signed in as its first admin.
pub type Server { pub readonly options: Options, pub readonly ada: Client, child: exec.Child }

pub fn Server.new(options: Options) -> Server {
  var server = Server { options, ada: anonymous(options.folder), child: launch(options) }
  server.log_in()
  server
}

fn Server.log_in(edit self) {
  anyone = anonymous(@options.folder)
  @ada = anyone.with_login(anyone.call(200, "POST", "/login", credentials("ada")))
}

// Returns the reply, which has the new member's `id` and `token`.
pub fn Server.join(self, name: Str) -> json.Tree {
  anonymous(@options.folder).call(200, "POST", "/join", credentials(name))
}

pub fn Server.stop(self, grace: Duration = 30s) {
  if exec.stop(@child, :term, grace) is not :exited(0) { panic("the server didn't stop cleanly") }
}

pub fn Server.restart_and_log_in(edit self) {
  @stop()
  @child = launch(@options)
  @log_in()
}

// Clients keep the tokens that they had.
pub fn Server.kill_and_start(edit self, options: Options) {
  _ = exec.stop(@child, :kill, 0s)
  @options = options
  @child = launch(options)
}
