// A slow, plain studio, which histories.tests compares with the server. It's written from SPEC.md
// and NOTES.md, and shares no code with the server. It has no lists and no chains: after each
// change, the earliest request that can better itself does so, until none can.

// A class is known by its index in `Studio.classes`. It starts on the evening of its day.
pub data PlainClass { day: Int, places: Int, is_removed: Bool = false }

pub data PlainRequest { id: Text, member: Text, choices: List<Int>, place: Int? = none }

// The requests are in the order that they were made.
pub data Studio {
  today: Int = 0,
  classes: List<PlainClass> = [],
  requests: List<PlainRequest> = [],
  disabled: List<Text> = [],
}

pub fn Studio.is_upcoming(self, class: Int) -> Bool {
  not @classes[class].is_removed and @today <= @classes[class].day
}

pub fn Studio.is_open(self, request: PlainRequest) -> Bool {
  match request.place {
    some(class) => @is_upcoming(class)
    none => request.choices.any(class => @is_upcoming(class))
  }
}

pub fn PlainRequest.ranks_above_place(self, class: Int) -> Bool {
  @place != class and @choices.first_where(it => it == class or @place == it) == class
}

pub fn Studio.roster(self, class: Int) -> List<PlainRequest> {
  @requests.filter(it => it.place == class)
}

pub fn Studio.line(self, class: Int) -> List<PlainRequest> {
  active = @requests.filter(it => @is_open(it) and not @disabled.has(it.member))
  active.filter(it => @is_upcoming(class) and it.ranks_above_place(class))
}

pub fn Studio.may_ask(self, member: Str, choices: [Int]) -> Bool {
  if @requests.count(it => it.member == member and @is_open(it)) >= 20 { return false }
  choices.all(class => {
    choices.count(other => other == class) == 1
      and @is_upcoming(class)
      and not (@roster(class) + @line(class)).any(it => it.member == member)
  })
}

pub fn Studio.may_withdraw(self, member: Str, request: PlainRequest) -> Bool {
  request.member == member and @is_open(request)
}

pub fn Studio.may_drop(self, member: Str, request: PlainRequest, class: Int) -> Bool {
  @may_withdraw(member, request) and (request.place == class or request.ranks_above_place(class))
}

// The choices below its place go too.
pub fn Studio.drop_choice(edit self, index: Int, class: Int) {
  was = copy @requests[index]
  @requests[index].choices.retain(
    it => it != class and (was.place == it or was.ranks_above_place(it))
  )
  if was.place == class { @requests[index].place = none }
  @requests.retain(it => not it.choices.is_empty())
}

pub fn Studio.settle(edit self) {
  while @requests.find_where(it => @better_place(it) is not none) is some(earliest) {
    @requests[earliest].place = @better_place(@requests[earliest])
  }
}

fn Studio.better_place(self, request: PlainRequest) -> Int? {
  request.choices.first_where(class => {
    @roster(class).size < @classes[class].places and @line(class).has(request)
  })
}
