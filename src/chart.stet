// Puts the parts of the chart together as an SVG file.
import markup
import ./frame { page_width }
import ./layers { Layer }
import ./legend
import ./plot
import ./sheet { Job }
import ./summary
import ./summary_table
import ./wrapping { wrap }

const style: Html = embed "style.html"

// The font is the viewer's, so each character gets 24 pixels of the plot's width, which is about
// what a W takes in the widest ones.
const title_line_length = 45

pub fn draw(job: Job, layers: [Layer]) -> Text {
  var title = List<Html>(), baseline = 12.0
  for line in wrap(job.title, title_line_length) {
    baseline += 28.0
    title.push("<text class=\"title\" x=\"{frame.left}\" y=\"{baseline}\">{line}</text>\n")
  }

  results = summary_table.draw(summary.sections(job, layers), layers)
  legend_middle = baseline + 28.0
  plot_top = legend_middle + 28.0
  table_top = plot_top + frame.height
  height = table_top + results.height + 36.0
  page: Html = """
    <svg xmlns="http://www.w3.org/2000/svg" class="page" width="{page_width}" height="{height}" viewBox="0 0 {page_width} {height}">
    <title>{job.title}</title>
    {style}<rect width="100%" height="100%" fill="white"/>
    {title}<g transform="translate(0 {legend_middle})">
    {legend.draw(job.units, layers)}</g>
    <g transform="translate(0 {plot_top})">
    {plot.draw(job, layers)}</g>
    <g transform="translate(0 {table_top})">
    {results.markup}</g>
    </svg>

    """
  page.xml()
}
