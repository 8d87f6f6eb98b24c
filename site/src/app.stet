import ./views/banner { Banner }

view Page() {
  <div class="page">
    <header class="masthead">
      <div class="title-bar"><h1>"How Many Dinosaurs Here"</h1></div>
      <Banner/>
    </header>
  </div>
}
