// Returns messages that have any news at all, which no day need have brought. The tests of messages
// are in play/messages.tests.
pub fn with_news(events: List<Event>) -> Messages {
  Messages { notice: :news(events, news_minutes) }
}
