// The controls below the two pictures.
import widgets/tabs
import ../studio { Topic }
import ./closed_in { ClosedInWarning }
import ./covers { CoverPanel }
import ./ends { EndPicker }
import ./fitting { RoomPanel }
import ./splitting { SplitPanel }
import ./verdict { RoomWarning }

pub view Bench() {
  <section class="bench" aria-label="Choices">
    <tabs.Tabs
      id="topics"
      aria-label="Choices"
      items={Topic.all}
      selected={studio.topic}
      on.select={studio.turn_to(value)}
    >
      view label(topic) { {topic.label} }
    </tabs.Tabs>
    <tabs.Panel id="topics" class="panel">
      match studio.topic {
        :build => <BuildPanel/>
        :covers => <CoverPanel/>
        :room => <RoomPanel/>
        :split => <SplitPanel/>
      }
    </tabs.Panel>
  </section>
}

view BuildPanel() {
  <ClosedInWarning pieces={studio.sofa.pieces}/>
  <RoomWarning design={studio.current}/>
  <div class="halves">
    <EndPicker end={:left}/>
    <EndPicker end={:right}/>
  </div>
}
