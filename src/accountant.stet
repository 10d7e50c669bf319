// The one task that owns the books. Other tasks reach them only through its mailbox.
import server/mailbox
import ./books { Books }
import ./ledger { Receipt }
import ./report { Layout }
import ./transition { Transition, VcpuId }

pub type Request = record(vcpu: VcpuId, transition: Transition) | report(Layout)
pub type Reply = receipt(Receipt) | report(Text)

pub shared port Accountant = mailbox.Mailbox<Request, Reply>

// Handles requests in order of arrival, until the task is canceled.
pub fn serve(edit books: Books) {
  mailbox.serve(Accountant, request => handle(edit books, request))
}

pub fn handle(edit books: Books, request: Request) -> Reply {
  match request {
    :record(vcpu, transition) => :receipt(books.record(vcpu, transition))
    :report(layout) => :report(report.render(books, layout))
  }
}

// These calls fail only if the caller is canceled or the accountant has stopped.
pub fn record(vcpu: VcpuId, transition: Transition) -> Receipt {
  :receipt(receipt) =
    mailbox.call(Accountant, :record(vcpu, transition)) else panic("a transition gets a receipt")
  receipt
}

pub fn report_so_far(layout: Layout) -> Text {
  :report(text) = mailbox.call(Accountant, :report(layout), is_read_only: true)
    else panic("a request for a report gets one")
  text
}
