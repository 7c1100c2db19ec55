// The sides that no seam holds, which the buyer may or may not want matched.
import icons { Icon }
import ../rules/reminders
import ../workroom

pub view ReminderList(...section) {
  live due = reminders.reminders_for(workroom.drawn)

  if not @due.is_empty() {
    <section class="reminders" aria-label="Reminders" ...>
      // Some may be scrolled out of sight.
      if @due.size > 1 { <strong>"{@due.size} reminders"</strong> }
      <ul>
        for i, reminder in @due key i {
          <li><Icon name={icons.info}/>{reminder.text(workroom.pattern)}</li>
        }
      </ul>
    </section>
  }
}
