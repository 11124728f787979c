// Tells the player what has just happened. A message takes the hint's place for a while, so there's
// room for only one.

pub table Kind | duration: Duration {
  news         | 5s
  warning      | 15s
}

pub data Message { text: Text, kind: Kind }

pub var latest: Message? = none

pub action show(text: Text, kind: Kind = :news) {
  restart if running

  @latest = Message { text, kind }
  await sleep(kind.duration)
  dismiss()
}

pub fn dismiss() { @latest = none }
