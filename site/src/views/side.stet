// The cards beside the paper. On a narrow screen, the selected line's rise from the bottom.
import ../desk
import ./card { Card }
import ./change_list { ChangeList }
import ./film_card { FilmCard }
import ./kept_cuts { KeptCuts }
import ./knowledge { Index, Knowledge }

pub view Side() {
  <div class="cards">
    if desk.selected is some(line) {
      <aside class="selection" key={line.id}><Card line={line}/><Knowledge line={line}/></aside>
    } else {
      <aside><FilmCard/><KeptCuts/><Index/></aside>
    }
    <ChangeList/>
  </div>
}
