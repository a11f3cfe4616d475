// News on its way. Every message goes by `send`, arrives at its `arrival_time`, and is lost unless
// its link still `carries` it then.
part of network

data Message {
  serial: Int,  // Messages are numbered in the order that they're sent.
  via: Via,
  news: News,
}

// One copy of a top switch's report serves all its management links. A restart can have hundreds of
// millions of those reports on their way, which is too many to keep apart. It still has millions of
// messages, so they save a word by not naming both their link and their sender.
type Via = from_lower_end(link: Size) | from_upper_end(link: Size) | management_links(sender: Id)

// News takes its link's delay, and stays on its way while the switch that it's for is waiting.
fn Network.arrival_time(self, link: Link, sender: Id) -> Duration {
  max(@now + link.delay, @waits_until[link.other_end(sender)])
}

// A repaired top switch waits until its peers' news is due. If it heard of a rack any sooner, its
// default route would lack exceptions.
fn Network.wait_for_peers(edit self, top: Id) {
  @waits_until[top] = @now + @timing.detect + @timing.delay
}

// A link carries a message if it was open when that was sent, and hasn't broken since.
fn Link.carries(self, message: Message) -> Bool {
  @status is :open(first_serial) and first_serial <= message.serial
}

// Calls `visit` with each link that the message is on, and the switch that sent it.
fn Network.each_carrier(self, message: Message, visit: fn(Link, Id)) {
  match message.via {
    :from_lower_end(number) | :from_upper_end(number) => {
      link = @links[number]
      sender = if message.via is :from_lower_end(_) { link.lower } else { link.upper }
      if link.carries(message) { visit(link, sender) }
    }
    :management_links(sender) => for number in @links_of[sender] {
      link = @links[number]
      if not link.is_cable and link.carries(message) { visit(link, sender) }
    }
  }
}

// Sends news on those of the links that are open.
fn Network.send(edit self, via: Via, take news: News) {
  message = Message { serial: @next_serial, via, news }
  var due: Duration? = none, link_count = 0

  // Management links all give the same time. They have one delay, and none opens until the
  // detection time after a repair, so news that's sent on one is never due before the wait ends.
  @each_carrier(message, (link, sender) => {
    due = @arrival_time(link, sender)
    link_count += 1
  })

  at = due else return
  @in_transit.get_or_insert(at, []).push(message)
  @next_serial += 1
  @message_count += link_count
}

fn Network.deliver_news(edit self, edit inboxes: Inboxes) {
  for message in @in_transit.remove(@now) else [] {
    @each_carrier(message, (link, sender) => {
      post(edit inboxes, link.other_end(sender), :heard(sender, message.news))
    })
  }
}

// News that was lost isn't on its way, so the network mustn't wait for it to arrive.
fn Network.discard_lost_news(edit self) {
  while @in_transit.first() is some(next) and next.value.all(message => @is_lost(message)) {
    _ = @in_transit.pop_first()
  }
}

fn Network.is_lost(self, message: Message) -> Bool {
  var is_carried = false
  @each_carrier(message, (_, _) => { is_carried = true })
  not is_carried
}
