// The channels.
import ../layout/chart { Stream }

pub view Banks(streams: [Stream]) {
  <g class="banks" aria-hidden="true">
    for stream in streams {
      <path d={stream.course.path()} stroke-width={stream.width + 22.0}/>
    }
  </g>
}

pub view Water(stream: Stream) {
  live path = stream.course.path()
  live channel = stream.channel

  <g class="stream" class.dry={@channel.from.kind == :shortfall} data-channel={@channel.title()}>
    <path class="edge" d={@path} stroke-width={stream.width + 2.0}/>
    <path class="water" d={@path} stroke-width={stream.width}/>
  </g>
}
