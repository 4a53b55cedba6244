// The first screen, which lists the classes that haven't started.
import ../../src/timetable
import ./layout { Shell }

view TimetableScreen() at "/" in Shell {
  live listings = await Server.timetable.upcoming()

  <title>"Timetable"</title>
  <h1>"Timetable"</h1>
  if @listings.is_empty() { <p class="empty">"No classes have been published yet."</p> }
  <ul class="list">
    for listing in @listings key listing.label.id { <li>{listing.details.title}</li> }
  </ul>
}
