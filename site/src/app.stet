import icons { Icon }
import widgets/tabs
import widgets/tooltips { Tooltips }
import ./changes
import ./commands
import ./news
import ./quarry
import ./screens { Screen }
import ./views/banner { Banner }
import ./views/bone_picture { Cuts }
import ./views/bone_table { BoneTable }
import ./views/catalog_table { CatalogTable }
import ./views/dialogs { QuarryDialogs }
import ./views/evidence { Evidence }
import ./views/help { Help }
import ./views/identify { Identify }
import ./views/mounts { Mounts }
import ./views/quarry_menu { QuarryMenu }
import ./views/unreadable_notice { UnreadableNotice }

view Page() {
  <div class="page" on.keydown={commands.hear(event)}>
    <header class="masthead">
      <div class="title-bar">
        <h1>"How Many Dinosaurs Here"</h1>
        <QuarryMenu/>
        <button class="ghost" on.click={commands.run(:help)}>"How it counts"</button>
      </div>
      <Banner/>
    </header>
    <UnreadableNotice/>
    <div class="workspace">
      <Screens/>
      <Evidence/>
    </div>
    if commands.shows_help { <Help/> }
    <QuarryDialogs/>
    <Cuts/>
    <Tooltips/>
  </div>
}

view Screens() {
  <main>
    <div class="screen-bar">
      <tabs.Tabs
        id="screens"
        aria-label="Screens"
        items={Screen.all}
        selected={screens.current}
        on.select={screens.show(value)}
      >
        view label(screen) { {screen.label} }
      </tabs.Tabs>
      <p class="news" role="status">{news.line}</p>
      <button
        class="ghost icon"
        aria-label="Undo"
        data-tip="Undo"
        disabled={not quarry.can_undo}
        on.click={changes.undo()}
      >
        <Icon name={icons.undo_2}/>
      </button>
      <button
        class="ghost icon"
        aria-label="Redo"
        data-tip="Redo"
        disabled={not quarry.can_redo}
        on.click={changes.redo()}
      >
        <Icon name={icons.redo_2}/>
      </button>
    </div>
    <tabs.Panel id="screens">
      match screens.current {
        :identify => <Identify/>
        :skeletons => <Mounts/>
        :catalog => <CatalogTable/>
        :bones => <BoneTable/>
      }
    </tabs.Panel>
  </main>
}
