import ../rules/cuts { Finding }

// A potato cut in half. The findings differ in shape as well as in color. Set `--size` to scale it.
pub view Potato(finding: Finding) {
  <svg class="potato {finding.name}" viewBox="-32 -26 64 52" aria-hidden="true">
    <path
      d="M-28 3C-30-12-14-23 3-22 19-22 30-12 28 3 26 17 12 23-4 22-17 22-27 15-28 3Z"
      class="flesh"
    />
    <path
      d="M-21 2C-22-8-11-16 3-15 14-15 22-9 21 2 19 12 9 16-3 15-13 15-20 11-21 2Z"
      class="ring"
    />
    match finding {
      :sound => <path d="M-13-3C-11-7-6-9 0-9" class="shine"/>
      :bruised => {
        <ellipse cx="12" cy="-5" rx="13" ry="11" class="bruise"/>
        <ellipse cx="14" cy="-6" rx="8" ry="7" class="bruise"/>
        <ellipse cx="-12" cy="10" rx="8" ry="6" class="bruise"/>
      }
      :rotten => {
        <path
          d="M-24 2C-25-9-14-9-11-15-5-21 3-15 10-17 21-17 19-8 24-2 27 8 16 9 13 15 6 22-2 15-9 17-19 17-18 9-24 2Z"
          class="decay"
        />
        <path d="M-13 1C-12-7-4-5 0-9 7-11 8-4 13-1 15 6 6 6 2 10-5 11-6 5-13 1Z" class="core"/>
      }
    }
  </svg>
}
