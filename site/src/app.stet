// A warehouse's monthly storage invoice, worked out from the goods that move in and out.
import icons { Icon }
import widgets/dialog
import widgets/tabs
import widgets/toasts
import widgets/tooltips
import ./desk
import ./forms/forms { OpenForm }
import ./rules/calendar { month_after }
import ./views/floor { Floor }
import ./views/movements { Movements }
import ./views/outlook { Outlook, OutlookCard }
import ./views/sheet { Sheet }
import ./views/top_bar { TopBar }
import ./words/formats { month_title }

table Tab   | label: Str {
  invoice   | "Invoice"
  movements | "Movements"
  outlook   | "Another month"
}

var chosen_tab = Tab.invoice

view Page() {
  <div class="app">
    <TopBar/>
    <main>
      <div class="heading">
        <h1>{desk.account.name}</h1>
        <MonthPicker/>
        <button class="ghost" on.click={desk.open_form(:tariff)}>
          <Icon name={icons.sliders_horizontal}/>"Tariff"
        </button>
        <AddButtons/>
      </div>
      <tabs.Tabs
        id="views"
        class="screen-only"
        aria-label="Views"
        items={Tab.all}
        selected={@chosen_tab}
        on.select={@chosen_tab = value}
      >
        view label(choice) { {choice.label} }
      </tabs.Tabs>
      <tabs.Panel id="views">
        match @chosen_tab {
          :invoice => <div class="workspace">
            <Sheet/>
            <aside class="screen-only">
              <Floor/><OutlookCard on.open={@chosen_tab = :outlook}/>
            </aside>
          </div>
          :movements => <Movements/>
          :outlook => <Outlook/>
        }
      </tabs.Panel>
    </main>
    <OpenForm/>
    <dialog.ConfirmDialog/>
    <toasts.ToastList/>
    <tooltips.Tooltips/>
  </div>
}

view AddButtons() {
  <div class="add-buttons">
    <button aria-label="Add arrival" on.click={desk.open_form(:new_arrival)}>
      <Icon name={icons.package_plus}/>"Arrival"
    </button>
    <button aria-label="Add withdrawal" on.click={desk.open_form(:new_withdrawal)}>
      <Icon name={icons.truck}/>"Withdrawal"
    </button>
    <button aria-label="Add service" on.click={desk.open_form(:new_service)}>
      <Icon name={icons.tag}/>"Service"
    </button>
  </div>
}

view MonthPicker() {
  <div class="month-picker" role="group" aria-label="Month">
    <button
      class="ghost icon"
      aria-label="Previous month"
      on.click={desk.show_month(month_after(desk.month, count: -1))}
    >
      <Icon name={icons.chevron_left}/>
    </button>
    <strong aria-live="polite">{month_title(desk.month)}</strong>
    <button
      class="ghost icon"
      aria-label="Next month"
      on.click={desk.show_month(month_after(desk.month))}
    >
      <Icon name={icons.chevron_right}/>
    </button>
  </div>
}
