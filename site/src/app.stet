import browser
import icons { Icon }
import widgets/dialog
import widgets/shortcuts
import widgets/tabs
import widgets/toasts
import ./recovery
import ./rules/sample
import ./screens { Screen }
import ./views/findings { FindingsPane }
import ./views/inspector { InspectorPane }
import ./views/invoices { InvoicesScreen }
import ./views/notice { NoticeScreen }
import ./views/outline { OutlinePane }
import ./views/project_tools { ProjectTools }
import ./workspace

type Shortcut = undo | redo

const commands: List<shortcuts.Command<Shortcut>> = [
  shortcuts.Command { id: :undo, label: "Undo", keys: "mod+z" },
  shortcuts.Command { id: :redo, label: "Redo", keys: "mod+shift+z" },
]

view Page() {
  var listener = shortcuts.Listener()

  <div class="app" on.keydown={if @listener.press(event, commands) is some(it) { run(it) }}>
    <header class="top">
      <h1><Icon name={icons.receipt_text}/>"Layout Change Checker"</h1>
      <tabs.Tabs
        id="screens"
        aria-label="Screens"
        items={Screen.all}
        selected={screens.shown}
        on.select={screens.show(value)}
      >
        view label(screen) { {screen.label} }
      </tabs.Tabs>
      <div class="tools">
        <button
          class="ghost icon"
          aria-label="Undo"
          title="Undo"
          disabled={not workspace.can_undo}
          on.click={run(:undo)}
        >
          <Icon name={icons.undo_2}/>
        </button>
        <button
          class="ghost icon"
          aria-label="Redo"
          title="Redo"
          disabled={not workspace.can_redo}
          on.click={run(:redo)}
        >
          <Icon name={icons.redo_2}/>
        </button>
        <ProjectTools/>
      </div>
    </header>
    for text in recovery.texts { <UnreadableProject text={text}/> }
    <main>
      <tabs.Panel id="screens" class="screen {screens.shown.name}-screen">
        match screens.shown {
          :draft => { <OutlinePane/><InspectorPane/><FindingsPane/> }
          :invoices => <InvoicesScreen/>
          :notice => <NoticeScreen/>
        }
      </tabs.Panel>
    </main>
    <dialog.ConfirmDialog/>
    <toasts.ToastList/>
  </div>
}

view UnreadableProject(text: Text) {
  <p class="alert warning unreadable">
    <span>
      if workspace.project.title == sample.title {
        "The project in this browser couldn't be read, so this is the sample."
      } else {
        "An earlier project in this browser couldn't be read."
      }
    </span>
    <button class="small" on.click={Files.download(File([text], "unreadable-project.json"))}>
      <Icon name={icons.download}/>"Download its text"
    </button>
    <button
      class="ghost small"
      title="This deletes its text from the browser"
      on.click={recovery.dismiss(text)}
    >
      "Dismiss"
    </button>
  </p>
}

fn run(shortcut: Shortcut) {
  match shortcut {
    :undo => workspace.undo_step()
    :redo => workspace.redo_step()
  }
}
