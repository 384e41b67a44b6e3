// Proves that nothing a teacher reads depends on the committee's drafts. Nothing calls this code.
import error
import ./editions { Details, Summaries }
import ./inputs { Listing }
import ./printings { PagesWanted, PageView, PageViews, PrintingView }
import ./state { Correction, State }

// Every route that a teacher may read, with its inputs. Add a case for each new one.
pub type Get =
  | editions(Listing)
  | edition(id: Text)
  | report(id: Text, printing: Int)
  | pages(id: Text, printing: Int, wanted: PagesWanted)
  | page(id: Text, printing: Int, number: Int)

type Reply =
  | editions(Summaries)
  | edition(Details)
  | report(PrintingView)
  | pages(PageViews)
  | page(PageView)
  | refused(error.Error)

fn reply_to(state: State, get: Get) -> Reply {
  {
    match get {
      :editions(wanted) => Reply.editions(editions.summaries(state, wanted))
      :edition(id) => Reply.edition(editions.details(state, id))
      :report(id, printing) => Reply.report(printings.released_report(state, id, printing))
      :pages(id, printing, wanted) =>
        Reply.pages(printings.released_pages(state, id, printing, wanted))
      :page(id, printing, number) =>
        Reply.page(printings.released_page(state, id, printing, number))
    }
  } catch refusal {
    :refused(refusal)
  }
}

// Drafting, changing or withdrawing a correction makes no difference to a reply or a refusal.
pub fn a_draft_changes_no_reply(
  edit state: State,
  get: Get,
  key: (Text, Text),
  draft: Correction,
) -> ProofOnly<Bool> fails nothing {
  claim result

  before = reply_to(state, get)
  state.corrections.put(key, draft)
  after = reply_to(state, get)
  proof_only(identical(before, after))
}
