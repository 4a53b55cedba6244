// A slow, plain studio, which histories.tests compares with the server. It's written from SPEC.md
// and NOTES.md, and shares no code with the server. It has no lists and no chains: after each
// change, the earliest request that can better itself does so, until none can.

// A class is known by its index in `Studio.classes`. All of them are in one time zone.
pub data PlainClass { name: Text, day: Int, hour: Int = 18, places: Int, is_removed: Bool = false }

pub data PlainRequest {
  id: Text,
  member: Text,
  choices: List<Int>,
  notice: Int,
  place: Int? = none,
  told_of: List<Int> = [],
}

// The requests are in the order that they were made. `hour` counts from the first day's midnight.
pub data Studio {
  hour: Int = 9,
  classes: List<PlainClass> = [],
  requests: List<PlainRequest> = [],
  disabled: List<Text> = [],
  offers: List<(Text, Int)> = [],  // Each member and class for which an update has been sent.
}

// The first day on which a class could still be held at 18:00.
pub fn Studio.first_day(self) -> Int { (@hour + 6) / 24 }

fn Studio.hours_until(self, class: Int) -> Int {
  24 * @classes[class].day + @classes[class].hour - @hour
}

pub fn Studio.is_upcoming(self, class: Int) -> Bool {
  not @classes[class].is_removed and @hours_until(class) > 0
}

pub fn Studio.later_weeks(self, class: Int) -> List<Int> {
  first = @classes[class]
  List.filled_by(@classes.size, i => i).filter(i => {
    other = @classes[i]
    not other.is_removed
      and (other.name, other.hour) == (first.name, first.hour)
      and other.day > first.day
      and (other.day - first.day) % 7 == 0
  })
}

fn Studio.has_twin(self, class: Int) -> Bool {
  own = @classes[class]
  @classes.count(it => {
    not it.is_removed and (it.name, it.day, it.hour) == (own.name, own.day, own.hour)
  }) > 1
}

// What the studio would be if staff gave a class this hour and these places with the box ticked,
// or none if they can't.
pub fn Studio.with_weeks_edited(self, class: Int, hour: Int, places: Int) -> Studio? {
  if not @is_upcoming(class) { return none }
  var edited = copy self
  for week in [class] + @later_weeks(class) {
    if @has_twin(week) { return none }
    if hour != @classes[class].hour { edited.classes[week].hour = hour }
    if places != @classes[class].places { edited.classes[week].places = places }
    if not edited.is_upcoming(week) or @roster(week).size > edited.classes[week].places {
      return none
    }
  }

  edited
}

pub fn Studio.is_open(self, request: PlainRequest) -> Bool {
  match request.place {
    some(class) => @is_upcoming(class)
    none => request.choices.any(class => @is_upcoming(class))
  }
}

pub fn PlainRequest.ranks_above_place(self, class: Int) -> Bool {
  @place != class and @choices.first_where(it => it == class or @place == it) == class
}

pub fn Studio.roster(self, class: Int) -> List<PlainRequest> {
  @requests.filter(it => it.place == class)
}

fn Studio.hopefuls(self, class: Int) -> List<PlainRequest> {
  active = @requests.filter(it => @is_open(it) and not @disabled.has(it.member))
  active.filter(it => @is_upcoming(class) and it.ranks_above_place(class))
}

pub fn Studio.too_late(self, class: Int) -> List<PlainRequest> {
  @hopefuls(class).filter(it => {
    @hours_until(class) <= it.notice or (it.place is some(held) and @hours_until(held) <= it.notice)
  })
}

pub fn Studio.line(self, class: Int) -> List<PlainRequest> {
  late = @too_late(class)
  @hopefuls(class).filter(it => not late.has(it))
}

pub fn Studio.has_room(self, class: Int) -> Bool { @roster(class).size < @classes[class].places }

pub fn Studio.can_take(self, request: PlainRequest, class: Int) -> Bool {
  @has_room(class) and @too_late(class).has(request) and @line(class).is_empty()
}

pub fn Studio.may_ask(self, member: Str, choices: [Int]) -> Bool {
  if @requests.count(it => it.member == member and @is_open(it)) >= 20 { return false }
  choices.all(class => {
    choices.count(other => other == class) == 1
      and @is_upcoming(class)
      and not (@roster(class) + @hopefuls(class)).any(it => it.member == member)
  })
}

pub fn Studio.may_withdraw(self, member: Str, request: PlainRequest) -> Bool {
  request.member == member and @is_open(request)
}

pub fn Studio.may_drop(self, member: Str, request: PlainRequest, class: Int) -> Bool {
  @may_withdraw(member, request) and (request.place == class or request.ranks_above_place(class))
}

// The choices below its place go too.
pub fn Studio.drop_choice(edit self, index: Int, class: Int) {
  was = copy @requests[index]
  @requests[index].choices.retain(
    it => it != class and (was.place == it or was.ranks_above_place(it))
  )
  if was.place == class { @requests[index].place = none }
  @requests.retain(it => not it.choices.is_empty())
}

pub fn Studio.settle(edit self) {
  while @requests.find_where(it => @better_place(it) is not none) is some(earliest) {
    @requests[earliest].place = @better_place(@requests[earliest])
  }

  for index in 0..@requests.size {
    request = copy @requests[index]
    for class in request.choices.filter(
      it => @can_take(request, it) and not request.told_of.has(it)
    ) {
      @requests[index].told_of.push(class)
      @offers.push((request.member, class))
    }
  }
}

fn Studio.better_place(self, request: PlainRequest) -> Int? {
  request.choices.first_where(class => @has_room(class) and @line(class).has(request))
}
