// The sellers themselves. Each is drawn sitting, with the origin at the seat.
import ../rules/cast { Seller }

pub view Person(seller: Seller) {
  <g class="person of-{seller.name}">
    <path class="shirt" d="M-20 0q0-30 20-31q20 1 20 31z"/>
    <path class="fold" d="M-6-30l6 9l6-9M0-21V0"/>
    <circle class="skin" cy="-40" r="12"/>
    <path class="features" d="M-6-41q2-2 4 0M2-41q2-2 4 0M-3-35q3 2.5 6 0"/>
    match seller {
      :noi => <path class="straw" d="M-25-44l15-14h20l15 14q-25-4-50 0z"/>
      :daeng => {
        <path class="hair" d="M-13-39q-2-15 8-15a8 8 0 1 1 10 0q10 0 8 15q-5-9-13-9t-13 9z"/>
        <path class="jewels" d="M-13-34v.1M13-34v.1M8-62v.1"/>
      }
      :heng => <path class="white" d="M-12-46q-5-14 12-14t12 14zM-6-31q6 2 12 0L0-15z"/>
      :somchai => {
        <path class="straw" d="M-20-45l9-4l2-10h18l2 10l9 4z"/>
        <path class="hair" d="M-7-35q7-6 14 0q-7-2-14 0z"/>
      }
      :mali => {
        <path class="hair" d="M-15-22q-4-32 15-32t15 32q-5-8-4-19q-6-2-9-7q-4 6-13 7q1 11-4 19z"/>
        <circle class="white" cx="11" cy="-49" r="4"/>
      }
      :lek => <path class="shirt" d="M-12-44q0-12 12-12t12 9l11 3z"/>
    }
  </g>
}

pub view Portrait(seller: Seller) {
  <svg class="portrait" viewBox="-28 -69 56 56" aria-hidden="true"><Person seller={seller}/></svg>
}
