// Everything that has happened to a file or to an officer's availability, newest first.
import router
import widgets/tabs
import ../../src/history { Topic }
import ./happening { HappeningItem }
import ./shell { Shell }

view RecordScreen(topic: Topic = :everything, before: Text = "") at "/record" in Shell {
  live page = await Server.history.recent(topic, before)

  <title>"The record"</title>
  <header>
    <hgroup>
      <h1>"The record"</h1>
      <p>"What has happened to each file and in the turn, newest first. Nobody can change it."</p>
    </hgroup>
  </header>
  <tabs.Tabs
    id="topics"
    aria-label="What to show"
    items={Topic.all}
    selected={topic}
    on.select={router.push("/record?topic={value.name}")}
  >
    view label(choice) { {title_of(choice)} }
  </tabs.Tabs>
  <tabs.Panel id="topics" class="stack">
    if @page.lines.is_empty() { <p class="empty">"There's nothing here yet."</p> }
    <ol class="timeline">
      for line in @page.lines key line.happening.number {
        <HappeningItem happening={line.happening} file={line.file} prints_reason={true}/>
      }
    </ol>
    <nav class="row" aria-label="Pages">
      if not before.is_empty() {
        <a class="button" href="/record?topic={topic.name}">"Newest"</a>
      }
      if @page.next is some(next) {
        <a class="button" href="/record?topic={topic.name}&before={next}">"Older"</a>
      }
    </nav>
  </tabs.Panel>
}

table title_of(topic: Topic) -> Str {
  :everything     => "Everything"
  :stepping_aside => "Stepping aside"
  :availability   => "Availability"
}
