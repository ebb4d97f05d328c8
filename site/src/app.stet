import ./views/outline { Outline }

view Page() {
  <div class="light">
    <div class="desk"><Outline/></div>
  </div>
}
