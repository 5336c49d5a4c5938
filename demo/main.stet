// A short listening session, which prints the queue after each thing that happens.
import playqueue { Entry, PlayQueue }

fn main() {
  var queue = PlayQueue<Text>.new(["Dawn", "Rain", "Tide", "Rain", "Dusk"])
  queue.next()
  show("Press Play", queue)

  queue.add_to_queue("News")
  queue.play_next("Jingle")
  show("Queue two items", queue)

  queue.drag(1, 0)
  show("Drag News up", queue)

  // A player would pass a fresh random number. This one is fixed so that the demo repeats.
  queue.shuffle(7)
  show("Shuffle", queue)

  queue.skip_to(3)
  show("Skip ahead", queue)

  queue.update_source(["Dawn", "Snow", "Rain", "Tide", "Rain", "Dusk"])
  show("A friend adds Snow", queue)

  if queue.finish() { show("The song ends", queue) }

  queue.previous()
  show("Go back", queue)

  queue.unshuffle()
  queue.set_repeat(:all)
  show("In order, on repeat", queue)

  save = queue.save(max_history: 0)
  show("Reopen, no history", PlayQueue<Text>.restore(save))
}

fn show(event: Str, queue: PlayQueue<Text>) {
  current = "[{queue.current().map(label) else ""}]"
  labels = queue.history().map(label) + [current] + queue.upcoming(7).map(label)
  Console.print("{event.pad_end(20)} {labels.join(" ")}")
}

// A star marks an item that was queued by hand.
fn label(entry: Entry<Text>) -> Text {
  if entry.origin is :queued { "{entry.item}*" } else { entry.item }
}
