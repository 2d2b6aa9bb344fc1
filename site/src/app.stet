// A warehouse's monthly storage invoice, worked out from the goods that move in and out.
import widgets/dialog
import widgets/tabs
import widgets/toasts
import widgets/tooltips
import ./desk
import ./desk/store
import ./forms/forms { OpenForm }
import ./keys
import ./views/floor { Floor }
import ./views/heading { Heading }
import ./views/movements { Movements }
import ./views/notes { Notes, WaitingNotice }
import ./views/preview { PreviewPanel, PreviewCard }
import ./views/sheet { Sheet }
import ./views/top_bar { TopBar }

// The books are saved in one place, which starts from whatever another tab has saved.
claim never uses Storage.set except [desk.show_trader, store.settle_books, store.save]

table Tab   | label: Str {
  invoice   | "Invoice"
  movements | "Movements"
  preview   | "Another month"
  notes     | "Notes"
}

var chosen_tab = Tab.invoice

view Page() {
  <div on.keydown={keys.press(event)}>
    <TopBar/>
    <main>
      <Heading/>
      <WaitingNotice on.open={@chosen_tab = :notes}/>
      <tabs.Tabs
        id="views"
        class="screen-only"
        aria-label="Views"
        items={Tab.all}
        selected={@chosen_tab}
        on.select={@chosen_tab = value}
      >
        view label(choice) { {choice.label} }
      </tabs.Tabs>
      <tabs.Panel id="views" key={desk.position}>
        match @chosen_tab {
          :invoice => <div class="workspace">
            <Sheet on.open_note={@chosen_tab = :notes}/>
            <aside class="screen-only">
              <Floor/><PreviewCard on.open={@chosen_tab = :preview}/>
            </aside>
          </div>
          :movements => <Movements/>
          :preview => <PreviewPanel/>
          :notes => <Notes/>
        }
      </tabs.Panel>
    </main>
    <OpenForm/>
    <dialog.ConfirmDialog/>
    <toasts.ToastList/>
    <tooltips.Tooltips/>
  </div>
}
