// Puts the parts of the chart together as an SVG file.
import markup
import ./frame { page_width }
import ./layers { Layer }
import ./plot
import ./sheet { Job }

const style: Html = embed "style.html"

pub fn draw(job: Job, layers: [Layer]) -> Text {
  plot_top = 64.0
  height = plot_top + frame.height
  page: Html = """
    <svg xmlns="http://www.w3.org/2000/svg" class="page" width="{page_width}" height="{height}" viewBox="0 0 {page_width} {height}">
    <title>{job.title}</title>
    {style}<rect width="100%" height="100%" fill="white"/>
    <text class="title" x="{frame.left}" y="40">{job.title}</text>
    <g transform="translate(0 {plot_top})">
    {plot.draw(job, layers)}</g>
    </svg>

    """
  page.xml()
}
