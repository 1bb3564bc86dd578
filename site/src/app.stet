import ./paper { Paper }

view Page() {
  <div class="studio">
    <header><h1>"The Pen That " <em>"Guesses Ahead"</em></h1></header>
    <main><div class="easel"><Paper/></div></main>
  </div>
}
