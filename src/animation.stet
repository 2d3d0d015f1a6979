// Draws the show as an SVG that plays by itself, or else follows the host.
import markup
import ./board_view
import ./contest { Contest }
import ./finale
import ./jury_panel
import ./layout { Grid, footer_area, live_footer_area, screen_height, screen_width, title_area }
import ./lettering
import ./live
import ./palette
import ./show { Show }
import ./timeline { Timeline }

pub fn draw(contest: Contest, played: Show, timeline: Timeline) -> Text {
  grid = Grid(contest.entries.size)
  action: Html = """
    {board_view.draw(contest, played, timeline, grid)}
    {jury_panel.draw(contest, played, timeline, grid)}
    {finale.draw(contest, played.ending(), grid, timeline.finale())}
    """
  (stage, footer) = if timeline.is_live {
    (live.draw(contest, played, timeline, grid, action), live_footer_area)
  } else {
    (action, footer_area)
  }

  svg: Html = """
    <svg xmlns="http://www.w3.org/2000/svg" viewBox="0 0 {screen_width} {screen_height}" style="background:#0d0b2b" font-family="'Trebuchet MS', Helvetica, Arial, sans-serif" font-weight="bold">
    <title>{contest.title}</title>
    <radialGradient id="glow"><stop offset="0" stop-color="#35247c"/><stop offset="1" stop-color="#0d0b2b"/></radialGradient>
    <rect width="{screen_width}" height="{screen_height}" fill="url(#glow)"/>
    {lettering.block(contest.title, title_area, 64.0, palette.white)}
    {lettering.block("Ties: {contest.describe_tie_rule()}", footer, 24.0, palette.muted)}
    {stage}
    </svg>

    """

  svg.xml()
}
