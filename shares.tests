fn Shares.ask(edit self, reader: Reader, count: Size) -> Ticket {
  @request(reader, count, Waiter { signal: Notify.new(), fail_in_outage: false })
}

fn Shares.granted(self, ticket: Ticket) -> Int {
  if @is_filled(ticket) { return ticket.count }
  line = @lines.get(ticket.reader) else return 0
  line.requests
    .filter_map(request => if request.ticket == ticket { request.granted } else { none })
    .sum()
}

test "a small request isn't held up by a large one that came first" {
  var shares = Shares.new()
  large = shares.ask(1, 1_000_000)
  small = shares.ask(2, 16)
  expect shares.deal(30).is_empty()
  expect shares.deal(70) == [small]
  expect shares.is_filled(small) and shares.granted(large) == 84
}

test "many requests earn a reader no more than one does" {
  var shares = Shares.new(), greedy = List<Ticket>()
  for _ in 0..50 { greedy.push(shares.ask(1, 10)) }
  modest = shares.ask(2, 500)
  _ = shares.deal(200)
  expect shares.granted(modest) == 100
  expect greedy.find_where(ticket => not shares.is_filled(ticket)) == 10
}

test "a stream of newcomers can't starve a reader, even when bytes come singly" {
  var shares = Shares.new()
  patient = shares.ask(0, 10)
  for newcomer in 1..=55 {
    _ = shares.ask(newcomer, 1)
    _ = shares.deal(1)
  }

  expect shares.is_filled(patient)
}

// The model deals single bytes round a queue of readers.
type Wish { reader: Int, count: Int, granted: Int = 0, is_open: Bool = true }
type Model { wishes: List<Wish> = [], queue: List<Int> = [] }

fn Model.first_unfilled(self, reader: Int) -> Int? {
  @wishes.find_where(wish => wish.reader == reader and wish.is_open and wish.granted < wish.count)
}

fn Model.deal_one(edit self) {
  if @queue.is_empty() { return }
  reader = @queue.remove(0)
  at = @first_unfilled(reader) else panic("only readers who want more are queued")
  @wishes[at].granted += 1
  if @first_unfilled(reader) is not none { @queue.push(reader) }
}

type Member = Int where 0 <= it < 4
type Amount = Int where 1 <= it <= 40
type Step = request(Member, Amount) | deal(Amount) | close(u8)

test "shares agree with dealing one byte at a time" (steps: List<Step>) {
  var shares = Shares.new(), model = Model {}, tickets = List<Ticket>()
  for step in steps {
    match step {
      :request(reader, count) => {
        tickets.push(shares.ask(reader, count))
        model.wishes.push(Wish { reader, count })
        model.queue.push_unique(reader)
      }
      :deal(count) => {
        unfilled = tickets.filter(ticket => not shares.is_filled(ticket))
        for _ in 0..count { model.deal_one() }
        filled = shares.deal(count).sorted_by(ticket => ticket.number)
        expect filled == unfilled.filter(ticket => shares.is_filled(ticket))
      }
      :close(choice) => if not tickets.is_empty() {
        at = Int(choice) % tickets.size
        shares.close(tickets[at])
        model.wishes[at].is_open = false
        model.wishes[at].granted = 0
        model.queue = model.queue.filter(reader => model.first_unfilled(reader) is not none)
      }
    }

    expect tickets.map(ticket => shares.granted(ticket)) == model.wishes.map(wish => wish.granted)
    expect tickets.map(ticket => shares.is_filled(ticket))
      == model.wishes.map(wish => wish.granted == wish.count)
    expect shares.promised == model.wishes.sum(wish => wish.granted)
    expect shares.has_waiting() == not model.queue.is_empty()
  }
}
