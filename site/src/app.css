/* How the stage and its cards share the window. All the window sizes that they go by are here, and
   stage.css and guest_card.css follow the variables that are set for each. */
.play, .aside { display: grid; gap: 16px; grid-template-columns: minmax(0, 1fr); }
.play {
  --stage-height: max(260px, 100svh - 170px); /* The rest is for the masthead and the prompt. */
  --stage-shape: tall;
}

/* An evening has to fit the window while the page is at its top. So warnings go below it, and a
   notice moves from the foot of the window, where the request may be, to above the swing. */
main.out { display: flex; flex-direction: column; }
.out .masthead { order: -2; }
.out .play { order: -1; }
.out .bad-save { padding: 12px 0 0; }
.out ~ :global(#notices) { inset: 2px auto auto 10px; max-width: 296px; }

/* A wide window has the cards beside the stage. If it's tall too, the workbench shows below the
   guest's card, which then needn't repeat its figures. */
@media (width >= 860px) {
  .play { grid-template-columns: minmax(0, 1fr) 390px; }
  @media (height >= 800px) { .play { --card-figures: none; } }
}

/* A short one leaves the stage too low for a result to stand in. */
@media (height <= 640px) { .play { --stage-shape: low; } }

/* In a small one, an evening's masthead goes below too, and the stage takes the height that's left
   by the longest advice and reply. That's fixed, so the swing doesn't change size as the words do. */
@media (width < 860px), (height < 600px) {
  .out .masthead { order: 0; }
  .out .play {
    --gutter: 6px;

    /* These hold four lines of advice, and the guest's card down to its figures with the longest
       reply. Each has a little to spare, and in_view.tests checks that they're enough. */
    --prompt-room: 90px;
    --card-room: 283px;
    --below-stage: calc(var(--prompt-room) + var(--gutter) + var(--card-room));
    --stage-height: max(200px, 100svh - var(--gutter) - var(--below-stage));

    --stage-shape: low;
    --result-picture: 84px;
    --prompt-gap: 8px;
    --prompt-padding: 10px;
    --advice-size: 1rem;
    gap: var(--gutter);
    padding-top: var(--gutter);
  }

  /* If it's held sideways, the card goes beside the stage, and takes none of its height. */
  @media (width >= 660px) and (orientation: landscape) {
    .out .play { --below-stage: var(--prompt-room); grid-template-columns: minmax(0, 1fr) min(390px, 52%); }
  }
}
