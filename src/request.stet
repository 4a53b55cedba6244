// A member's request for one place, out of up to three classes.
import ../share/choices { max_choices }
import ../share/notice_period { NoticeHours }

// The classes' ids, with the favorite first.
pub type Choices = List<Text> where 1 <= it.size <= max_choices

// The request holds a place in the choice that follows its first `awaited_count`, if it has
// another. So there's no way to write down two places, or one that wasn't asked for.
pub data Request {
  member_id: Text,
  made_at: Moment,
  choices: Choices,
  awaited_count: Size,

  // The choices that it missed, and that its member has since asked for again. It has no turn for
  // these, but they stay in its ranking.
  lapsed: List<Text> = [],
  notice_hours: NoticeHours = 0,

  // The last class in which its member took a late place. They may have been moved up since.
  taken_late: Text? = none,
} where awaited_count <= choices.size

// The id of the class that it holds a place in.
pub fn Request.place(self) -> Text? { @choices.get(@awaited_count) }

// The classes that it ranks above its place, or all of its choices if it has no place.
pub fn Request.ranked_higher(self) -> [Text] { @choices[..@awaited_count] }

// Those of them that it has a turn for.
pub fn Request.awaited(self) -> List<Text> {
  claim every id: Text { result.has(id) == @prefers(id) }

  @ranked_higher().filter(id => not @lapsed.has(id))
}

// This builds no list, so a rule's proof can follow it.
pub fn Request.all_awaited(self, test: fn(Text) -> Bool) -> Bool {
  @ranked_higher().all(id => @lapsed.has(id) or test(id))
}

pub fn Request.prefers(self, class_id: Str) -> Bool {
  @ranked_higher().has(class_id) and not @lapsed.has(class_id)
}

// Most claims are written in terms of `place` and `prefers`, so this ties those to the ranking.
pub proof fn prefers_what_it_ranks_higher(request: Request, class_id: Text) {
  require request.has_different_choices()

  claim request.prefers(class_id)
    == (request.choices.find(class_id) is some(rank)
      and not request.lapsed.has(class_id)
      and if request.place() is some(held) {
        request.choices.find(held) is some(held_rank) and rank < held_rank
      })
}

// A request never moves down, so it has no more use for the choices below its place.
pub fn Request.holds_or_prefers(self, class_id: Str) -> Bool {
  @place() == class_id or @prefers(class_id)
}

// Whether this is the same request as `earlier`, with the same place or one that it ranks higher.
pub fn Request.is_no_worse_off_than(self, earlier: Request) -> Bool {
  claim if result and earlier.place() is not none { @place() is not none }

  @member_id == earlier.member_id
    and @choices == earlier.choices
    and @lapsed == earlier.lapsed
    and @notice_hours == earlier.notice_hours
    and @awaited_count <= earlier.awaited_count
}

pub fn Request.has_different_choices(self) -> Bool {
  claim result == every rank, id in @choices { not @choices[..rank].has(id) }

  for rank, id in @choices {
    if @choices[..rank].has(id) { return false }
  }

  true
}

// Whether its choices are some or all of `earlier`'s, in the same order.
pub fn Request.keeps_ranking_of(self, earlier: Request) -> Bool {
  @choices == earlier.choices.filter(id => @choices.has(id))
}

// What's left once its member drops a class that it holds or prefers, or none if nothing is.
// Dropping its place drops the choices below that too, since it has no turn on their lists.
pub fn Request.without(self, class_id: Str) -> Request? {
  claim if @place() != class_id { result?.place() == @place() } else { result?.place() is none }
  claim if result is some(rest) and @has_different_choices() {
    rest.has_different_choices() and rest.keeps_ranking_of(self)
  }

  claim every id: Text {
    (result?.prefers(id) == true) == (@prefers(id) and id != class_id)
  }

  var kept = @ranked_higher().filter(id => id != class_id)
  awaited_count = kept.size
  if @place() is some(held) and held != class_id {
    kept.push(held)
  } else if kept.all(id => @lapsed.has(id)) {
    return none
  }

  Request { ..self, choices: try Choices.of(kept), awaited_count }
}

// The same request in the same place, once it has stopped waiting for these classes.
pub fn Request.off_lists(self, class_ids: [Text]) -> Request {
  claim identical(result, Request { ..self, lapsed: result.lapsed })
  claim every id: Text {
    result.prefers(id) == (@prefers(id) and not class_ids.has(id))
  }

  Request { ..self, lapsed: @lapsed + class_ids.filter(id => @prefers(id)) }
}
