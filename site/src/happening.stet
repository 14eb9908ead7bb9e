// One entry of the record, as an item of a timeline.
import icons { Icon }
import ../../src/history { FileLink, Happening, Kind }
import ./parts { When }

// Its reason stays off paper, unless the screen asks for it.
pub view HappeningItem(
  happening: Happening,
  file: FileLink? = none,
  prints_reason: Bool = false,
  children: view(),
) {
  <li class="happening {happening.kind.name}">
    <span class="mark"><KindIcon kind={happening.kind}/></span>
    <div>
      <p class="row">
        if file is some(link) {
          <a class="reference" href="/files/{link.key}">{link.reference}</a>
        }
        <strong class="headline">{happening.headline}</strong><When at={happening.at}/>
      </p>
      if happening.why is some(why) { <p class="why">{why}</p> }
      if happening.reason is some(reason) {
        <p><q class="reason" class.no-print={not prints_reason}>{reason}</q></p>
      }
      children()
    </div>
  </li>
}

view KindIcon(kind: Kind) {
  match kind {
    :registered => <Icon name={icons.stamp}/>
    :dealt => <Icon name={icons.arrow_right}/>
    :left_waiting => <Icon name={icons.hourglass}/>
    :stepped_aside => <Icon name={icons.hand}/>
    :taken_back => <Icon name={icons.undo_2}/>
    :handed_over => <Icon name={icons.shuffle}/>
    :finished => <Icon name={icons.check}/>
    :reopened => <Icon name={icons.folder_open}/>
    :roster => <Icon name={icons.user}/>
  }
}
