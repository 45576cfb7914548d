// Where Stet's own refusals and notices are drawn, when their usual place won't do.
import notices { Notice, Notices }
import ../../share/direction { isolated }

// In a slot's dialog they go below the buttons, which they would otherwise float over.
pub view DialogMessages() {
  <div class="dialog-messages">
    <Notices fields_shown_elsewhere={true}>
      view show(notice) {
        <p class="form-error">
          {notice.text}
          if notice.is_page_out_of_date { " " <notices.Buttons notice={notice}/> }
        </p>
      }
    </Notices>
    <Notices status class="dialog-status">
      view show(notice) {
        {in_order(notice)} " " <notices.Buttons notice={notice}/>
      }
    </Notices>
  </div>
}

// Stet doesn't isolate a name or wording that it quotes. This draws just the notices where that
// matters, and the rest pass over it.
pub view QuotingNotices(status: Bool = false) {
  <Notices status={status} class="quoting">
    view show(notice) {
      if in_order(notice) != notice.text {
        <p class="alert warning">
          <span>{in_order(notice)} " " <notices.Buttons notice={notice}/></span>
        </p>
      }
    }
  </Notices>
}

fn in_order(notice: Notice) -> Text {
  (before, some(rest)) = notice.text.cut_text("“") else return notice.text
  (quote, some(after)) = rest.cut_last_text("”") else return notice.text
  "{before}“{isolated(quote)}”{after}"
}
