// The story that six gold medals earn.
import ./announcement { Announcement }
import ./career { Occasion }
import ./pictures/medallion { Medallion }

const story = """
  One morning, he woke. He found that he had a job, a seat on the board, a box at the opera and a small kingdom, and that he had never felt so rested. He took off the tie, looked at it for a long time, and hung it on the best hook in the house.
  """

pub view ClosingStory(on.close) {
  <Announcement
    label="The closing story"
    eyebrow="Six gold medals"
    title="The Tie at the Top"
    story={story}
    answer="The end"
    on.close={on.close()}
  >
    view picture() {
      for occasion in Occasion.all {
        <g transform="translate({60 * Int(occasion) - 150} 0) scale(0.54)">
          <Medallion medal={:gold}/>
        </g>
      }
    }
    "That night, with nothing left to dream of, the tie slept soundly. In the drawer below, a sock lay awake and began to have ideas."
  </Announcement>
}
