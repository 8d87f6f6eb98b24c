import ./bench
import ./views/banner { Banner }
import ./views/bone_picture { Cuts }
import ./views/evidence { Evidence }
import ./views/identify { Identify }

view Page() {
  <div class="page">
    <header class="masthead">
      <div class="title-bar"><h1>"How Many Dinosaurs Here"</h1></div>
      <Banner/>
    </header>
    <div class="workspace">
      <main>
        <p class="news" role="status">{bench.news}</p>
        <Identify/>
      </main>
      <Evidence/>
    </div>
    <Cuts/>
  </div>
}
