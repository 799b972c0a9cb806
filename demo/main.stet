// Keeps sessions in a SpiralMap while a crowd arrives and leaves, and shows what the table does.
import spiral { SpiralMap }

data Session { user: Int, requests: Int = 0 }

fn print_row(cells: [Text]) {
  Console.print(cells.map(cell => cell.pad_start(10)).join(""))
}

fn report(sessions: SpiralMap<Text, Session>) {
  probes = sessions.probes()
  memory = sessions.memory()
  print_row([
    "{sessions.size}",
    "{sessions.bucket_count()}",
    probes.hit.to_fixed(3),
    probes.miss.to_fixed(3),
    "{memory.pages}",
    "{memory.bucket_bytes / 1024}",
  ])
}

fn main() {
  var sessions = SpiralMap<Text, Session>.new()
  print_row(["keys", "buckets", "hit", "miss", "pages", "bucket KB"])

  // The probes for a hit and for a miss stay level as the table grows.
  for user in 1..=60_000 {
    sessions.put("token-{user}", Session { user })
    if user % 10_000 == 0 { report(sessions) }
  }

  for token in ["token-7", "token-42", "token-7", "forged"] {
    if edit sessions.get(token) is some(session) { session.requests += 1 }
  }

  // The table keeps its buckets until it's half empty, and then it gives them back.
  for remaining in [40_000, 20_000, 5000] {
    sessions.retain((_, edit session) => session.user <= remaining)
    report(sessions)
  }

  for (token, session) in sessions.iter() {
    if session.requests > 0 {
      Console.print("{token} made {session.requests.with_noun("request", "requests")}")
    }
  }

  steps = sessions.steps
  Console.print("{steps.grown} steps grew the table, and {steps.shrunk} shrank it")
}
