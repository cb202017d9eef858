// The title, over a picture of camp at dusk. `children` are the page's buttons.
pub view Masthead(children: view()) {
  <header class="masthead">
    <img src="./dusk.svg" alt=""/>
    <div class="inside">
      <hgroup>
        <h1>"Camera Cards for the Bush"</h1>
        <p>"How many cards and drives to pack, when you can only copy while the generator runs."</p>
      </hgroup>
      <div class="row tools">children()</div>
    </div>
  </header>
}
