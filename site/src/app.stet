import widgets/tabs
import widgets/tooltips { Tooltips }
import ./bench { Screen }
import ./views/banner { Banner }
import ./views/bone_picture { Cuts }
import ./views/evidence { Evidence }
import ./views/identify { Identify }
import ./views/mounts { Mounts }

view Page() {
  <div class="page">
    <header class="masthead">
      <div class="title-bar"><h1>"How Many Dinosaurs Here"</h1></div>
      <Banner/>
    </header>
    <div class="workspace">
      <Screens/>
      <Evidence/>
    </div>
    <Cuts/>
    <Tooltips/>
  </div>
}

view Screens() {
  <main>
    <div class="screen-bar">
      <tabs.Tabs
        id="screens"
        aria-label="Screens"
        items={Screen.all}
        selected={bench.screen}
        on.select={bench.show(value)}
      >
        view label(screen) { {screen.label} }
      </tabs.Tabs>
      <p class="news" role="status">{bench.news}</p>
    </div>
    <tabs.Panel id="screens">
      match bench.screen {
        :identify => <Identify/>
        :skeletons => <Mounts/>
      }
    </tabs.Panel>
  </main>
}
