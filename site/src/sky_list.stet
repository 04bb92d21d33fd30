// The dialog that lists the kept skies.
import widgets/dialog
import ./kept { Listing }
import ./panel
import ./skies

type Found = loading | refused | listed(List<Listing>)

action ask_to_forget(seed: u32) {
  skip if running

  is_agreed = await dialog.confirm(
    "Forget seed {seed}'s sky?",
    detail: "Its plumes will be gone for good.",
    accept: "Forget",
    decline: "Keep it",
    is_destructive: true,
  )
  if not is_agreed { return }

  skies.forget(seed)
  if seed == panel.seed { panel.open_tree(seed) }
}

pub view SkyList(on.close) {
  var found = Found.loading

  task load {
    restart on skies.revision

    @found = if await skies.list() is some(listings) { :listed(listings) } else { :refused }
  }

  <dialog.Dialog class="skies" aria-label="Skies" tabindex="-1" on.close={on.close()}>
    <div class="row">
      <h2>"Skies"</h2>
      <button class="ghost end" on.click={on.close()}>"Close"</button>
    </div>
    if skies.has_forget_failed {
      <p class="alert danger" role="alert">"The browser wouldn't forget that sky."</p>
    }
    match @found {
      :loading => {}
      :refused => <p>"The browser won't let this page read its kept skies."</p>
      :listed([]) => <p>
        "No plumes yet. To make one, brush one side of the crown until the tree tips."
      </p>
      :listed(listings) => <ul class="list">
        for listing in listings {
          <Line
            listing={listing}
            on.open={
              panel.open_tree(listing.seed)
              on.close()
            }
          />
        }
      </ul>
    }
  </dialog.Dialog>
}

view Line(listing: Listing, on.open) {
  <li>
    <button class="plain" aria-current={listing.seed == panel.seed} on.click={on.open()}>
      <strong>"Seed {listing.seed}"</strong>
      " {listing.count.with_noun("plume", "plumes")}"
      if listing.unreadable > 0 { ", and {listing.unreadable} that can't be read" }
    </button>
    <button aria-label="Forget seed {listing.seed}" on.click={ask_to_forget(listing.seed)}>
      "Forget"
    </button>
  </li>
}
