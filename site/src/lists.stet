// The shortlist and the reports, in a tab each.
import widgets/tabs
import ./answer
import ./job
import ./report_log { ReportLog }
import ./shortlist_table { ShortlistTable }

type Tab = shortlist | reports

pub view Lists() {
  var shown = Tab.shortlist

  <div>
    <tabs.Tabs
      id="lists"
      aria-label="Lists"
      items={Tab.all}
      selected={@shown}
      on.select={@shown = value}
    >
      view label(tab) {
        match tab {
          :shortlist => "Shortlist ({answer.shortlisted.size})"
          :reports => "Reports ({job.reports.size})"
        }
      }
    </tabs.Tabs>
    <tabs.Panel id="lists">
      match @shown {
        :shortlist => <ShortlistTable/>
        :reports => <ReportLog/>
      }
    </tabs.Panel>
  </div>
}
