import calls { Edit, LateEdit, Seen }
import server/scenarios
import ../share/label { Label }
import ./helpers/accounts { signed_in }
import ./helpers/asking { ask }
import ./helpers/publishing { details_of, three_classes }
import ./main { play }
import ./requests { Holding }

test "a call with a huge text is answered as one with a short text is" with scenarios {
  play(() => {
    ((yoga, spin, _), admin) = (three_classes(), signed_in("admin"))
    (holding, details) = (ask(admin, [yoga]), details_of("Yoga"))
    texts: List<Text> = ["é".repeat(9), "é".repeat(900_000)]
    answers = texts.map(text => {
      replies = [
        admin.post_call(Server.classes.update(text, Edit.of(details, details))),
        admin.post_call(Server.classes.update_weeks(text, LateEdit { was: details, now: details })),
        admin.post_call(Server.classes.remove(Seen.of(Label { ..spin, id: text }))),
        admin.post_call(Server.requests.make(Seen.of([Label { ..spin, id: text }]))),
        admin.post_call(Server.requests.make(Seen.of([Label { ..spin, title: text }]))),
        admin.post_call(Server.requests.withdraw(Seen.of(Holding { ..holding, request_id: text }))),
        admin.post_call(Server.requests.drop_choice(Seen.of(holding), text)),
        admin.post_call(Server.requests.set_notice(text, 2)),
        admin.post_call(
          Server.requests.take_place(Seen.of(holding), Seen.of(Label { ..spin, id: text }))
        ),
        admin.post_call(Server.rosters.of_class(text)),
        admin.post_call(Server.updates.mark_read(text)),
        admin.post_call(Server.classes.zones_like(text)),
      ]

      replies.map(reply => "{reply.status()} {reply.body}")
    })

    expect answers[0] == answers[1]
  })
}
